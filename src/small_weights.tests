import ./rule { max_weight }
import ./signatures { signature_of }

test "small weights put the stacks in the order that the large ones did" {
  for height in [-max_weight, -3, -1, 0, 1, 3, max_weight] {
    for empty in [-max_weight, max_weight].list() + List.filled_by(71, at => at - 35) {
      rule = Rule { height, empty }
      expect signature_of(with_small_weights(rule), max_tiers, 0)
        == signature_of(rule, max_tiers, 0)
    }
  }
}
