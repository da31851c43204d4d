// Ties the threats that are read from the table of openers to the rule in priorities.cutting_in.
part of threats

proof fn first_are_in_table(openers: Openers, rivals: Lines, end: Int, lane: Lane, line: Line) {
  require 0 <= end <= isa.line_count
  claim isa.includes(openers.of_first(rivals, end).at(lane), line) == any handler in 0..end {
    isa.includes(rivals, handler) and isa.includes(openers.by_handler[handler].at(lane), line)
  }

  if end > 0 { first_are_in_table(openers, rivals, end - 1, lane, line) }
}

// The table gives just the rule's answer for a handler, whichever lines are enabled.
proof fn table_follows_rule(
  openers: Openers,
  flow: Flow,
  enables: Enables,
  lane: Lane,
  enabled: Lines,
  handler: Line,
) {
  require lane < flow.runners.size
  require every opening: Opening { openers.has(opening) == opening.is_real(flow, enables) }
  claim (enabled & openers.by_handler[handler].at(lane) != 0)
    == isa.includes(enables.let_in(flow.runners[lane], enabled), handler)

  enables.lines_act_alone(flow.runners[lane], enabled, handler)
  prove every line in 0..isa.line_count {
    openers.has(Opening { lane, line, handler })
      == isa.includes(enables.let_in(flow.runners[lane], isa.only(line)), handler)
  }

  spec own = openers.by_handler[handler].at(lane)
  lines_overlap(enabled, own)
}

proof fn lines_overlap(a: Lines, b: Lines) {
  claim (a & b != 0) == any line in 0..8 { isa.includes(a, line) and isa.includes(b, line) } by bits
}

// What `check` says of a sequence is what the rule says, for every runner that has a lane.
pub proof fn threats_follow_rule(
  flow: Flow,
  enables: Enables,
  rivals: Lines,
  enabled: Lanes,
  lane: Lane,
  line: Line,
) {
  require lane < flow.runners.size

  spec runner = flow.runners[lane]
  spec threats = Openers.of(flow, enables).threats(rivals, enabled)

  // A handler is named if it competes and can cut in, and only then.
  claim isa.includes(threats.handlers.at(lane), line)
    == isa.includes(rivals & enables.cutting_in(runner, enabled.at(lane)), line)

  // Once the guard's lines are disabled, none of them can.
  claim not isa.includes(
    rivals & enables.cutting_in(runner, enabled.at(lane) & ~threats.guard.at(lane)),
    line,
  )

  // Each line of the guard is enabled, and would let one in by itself.
  claim if isa.includes(threats.guard.at(lane), line) {
    isa.includes(enabled.at(lane), line)
      and rivals & enables.cutting_in(runner, isa.only(line)) != 0
  }

  spec openers = Openers.of(flow, enables)
  table_follows_rule(openers, flow, enables, lane, enabled.at(lane), line)
  spec left = enabled.at(lane) & ~threats.guard.at(lane)
  table_follows_rule(openers, flow, enables, lane, left, line)
  lines_overlap(left, openers.by_handler[line].at(lane))
  prove every n in 0..isa.line_count {
    isa.includes(openers.of_first(rivals, 8).at(lane), n) == any handler in 0..8 {
      isa.includes(rivals, handler) and isa.includes(openers.by_handler[handler].at(lane), n)
    }
  } by {
    first_are_in_table(openers, rivals, 8, lane, n)
  }

  prove every handler in 0..isa.line_count {
    openers.has(Opening { lane, line, handler })
      == isa.includes(enables.let_in(runner, isa.only(line)), handler)
  }
}
