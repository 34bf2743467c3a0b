expect parse("mine:buried=100,height=-1").rule == Rule { height: -1, buried: 100 }
expect parse(each("height=1", ":height=1", "my rule:height=1")) fails :bad_name
expect parse(each("a:actual=1", "a:height=1,")) fails :unknown_term
expect parse("a:slack=1,slack=2") fails :repeated_term
expect parse(each("a:slack", "a:slack=0.5", "a:slack=30001", "a:margin=-1")) fails :bad_number

test "a written rule reads back the same" (rule: Rule) {
  entry = NamedRule { name: "rule-2", rule }
  expect parse(written(entry)) == entry
}
