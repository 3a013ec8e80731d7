expect Swap.between("the tide dragged", "the undertow dragged")
  == Swap { was: "tide", now: "undertow" }

expect Swap.between("tide", "ebb tide") == Swap { was: "tide", now: "ebb tide" }
expect Swap.between("an icy tide", "a tide") == Swap { was: "an icy tide", now: "a tide" }
expect Swap.between("a tide", "the tide") == Swap { was: "a", now: "the" }
