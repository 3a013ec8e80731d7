expect offered(Swap { was: "tide", now: "ebb" }, "Tide") == "Ebb"
expect offered(Swap { was: "Tide", now: "Ebb" }, "tide") == "ebb"
expect offered(Swap { was: "lord", now: "Lord" }, "master") == "Lord"
