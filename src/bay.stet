// One bay of containers. Only this module can change a stack, and only at its top.

// A wide lane keeps a container in 32 bits, with its booked hour above its ticket. A score has to
// fit in 32 bits too, and can be a weight times a number of hours, so hours get only 15.
pub const ticket_bits = 8
pub const ticket_count = 1 << ticket_bits
pub const max_hour = (1 << 15) - 1

// The largest bay has fewer slots than there are tickets.
pub const max_stacks = 24
pub const max_tiers = 10

// The most containers that can be above one that's wanted, or under one that's being placed.
pub const max_depth = max_tiers - 1

pub type StackCount = Int where 2 <= it <= max_stacks
pub type TierCount = Int where 2 <= it <= max_tiers

// Tells apart the containers that are in the bay together, and is used again once its container has
// left. In a drawn trial it goes straight to the arrival that follows the pickup. In a log, an
// arrival gets any that has been handed back, or else a new one.
pub type Ticket = Int where 0 <= it < ticket_count

// Whole hours since a trial began.
pub type Hour = Int where 0 <= it <= max_hour

// This is all that a rule can learn of a container, so the time at which its truck will really come
// must never be added here.
pub data Container { ticket: Ticket, booked: Hour }

pub data Shape { stacks: StackCount, tiers: TierCount }

pub fn Shape.slots(self) -> Int { @stacks * @tiers }

// The most containers that leave room to dig out the bottom of a full stack.
pub fn Shape.capacity(self) -> Int { @slots() - (@tiers - 1) }

// Each stack is listed from the ground up.
pub type Bay { pub readonly shape: Shape, pub readonly stacks: List<List<Container>> }
  claim @stacks.size == @shape.stacks

  // No stack is ever higher than the limit.
  claim every stack in @stacks { stack.size <= @shape.tiers }

  // No two containers share a ticket.
  claim every ticket: Ticket { holders_in(@stacks, ticket) <= 1 }

pub spec fn holders_in(stacks: [List<Container>], ticket: Int) -> Int {
  stacks.sum(stack => stack.count(each => each.ticket == ticket))
}

// How many containers in the bay have this ticket.
pub spec fn Bay.holders(self, ticket: Int) -> Int { holders_in(@stacks, ticket) }

// How many times this container is in the bay.
pub spec fn Bay.copies(self, container: Container) -> Int {
  @stacks.sum(stack => stack.count(each => each == container))
}

pub fn Bay.size(self) -> Int { @stacks.sum(stack => stack.size) }

pub fn Bay.new(shape: Shape) -> Bay {
  claim result.shape == shape and result.size() == 0
  claim every stack in result.stacks { stack.is_empty() }
  claim every ticket: Ticket { result.holders(ticket) == 0 }

  Bay { shape, stacks: List.filled(shape.stacks, List<Container>()) }
}

pub fn Bay.has_room(self, stack: Size) -> Bool {
  stack < @stacks.size and @stacks[stack].size < @shape.tiers
}

// Returns the stack that has the container with this ticket.
pub fn Bay.stack_of(self, ticket: Ticket) -> Size? {
  @stacks.find_where(stack => stack.any(container => container.ticket == ticket))
}

pub fn Bay.put(edit self, stack: Size, container: Container) {
  proved require @has_room(stack) and @holders(container.ticket) == 0

  // The container goes on top, and nothing else moves.
  claim @shape == old @shape and @size() == (old self).size() + 1
  claim @stacks[stack] == (old @stacks)[stack] + [container]
  claim every other in 0..@stacks.size { other == stack or @stacks[other] == (old @stacks)[other] }
  claim every each: Container {
    @copies(each) == (old self).copies(each) + Int(each == container)
  }

  claim every ticket: Ticket {
    @holders(ticket) == (old self).holders(ticket) + Int(ticket == container.ticket)
  }

  @stacks[stack].push(container)
}

pub fn Bay.lift(edit self, stack: Size) -> Container {
  proved require stack < @stacks.size and not @stacks[stack].is_empty()

  // The top container comes off, and nothing else moves.
  claim @shape == old @shape and @size() == (old self).size() - 1
  claim @stacks[stack] + [result] == (old @stacks)[stack]
  claim every other in 0..@stacks.size { other == stack or @stacks[other] == (old @stacks)[other] }
  claim every each: Container {
    @copies(each) == (old self).copies(each) - Int(each == result)
  }

  claim @holders(result.ticket) == 0
  claim every ticket: Ticket {
    @holders(ticket) == (old self).holders(ticket) - Int(ticket == result.ticket)
  }

  @stacks[stack].pop() else panic("the stack isn't empty")
}

// While the crane holds a container, a bay within its capacity has room for it, even outside the
// stack that's being dug.
pub proof fn has_room_somewhere(bay: Bay, barred: Size?) {
  require bay.size() < bay.shape.capacity()
  require if barred is some(stack) { stack < bay.stacks.size and not bay.stacks[stack].is_empty() }
  claim any stack in 0..bay.stacks.size { barred != stack and bay.has_room(stack) }

  // If all the other stacks were full, they alone would hold `capacity - 1` containers.
  except = barred else 0
  sum_without(bay.stacks, except, stack => stack.size)
}
