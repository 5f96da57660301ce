fn summary_of(lead: Int, ticks: Int?) -> Text {
  Contest { contender: 7, opponent: 0, lead, ticks }.summary()
}

expect of(Court()) is none
expect summary_of(-40, none) == "C is safe, 40 ahead of G."
expect summary_of(0, none) == "G and C are level."
expect summary_of(29, none) == "G leads C by 29, but needs 30."
expect summary_of(30, 0) == "G leads C by 30, and will be crowned if that lasts."
expect summary_of(30, none) == "G leads C by 30, but is tied for first place."
