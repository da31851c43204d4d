import ../inputs/isa { Instruction }
import ./enables { Trace }

fn word_of(instruction: Instruction) -> Word {
  Word { bits: u32(isa.encode(instruction).load_le64_padded()) }
}

test "an outline follows its trace through branches and calls" (steps: List<[Instruction; 3]>) {
  var trace = enables.at_entry, outline = at_entry
  for [left, right, inside] in steps {
    trace = trace.after(left).join(trace.after(right)).after_call(enables.at_entry.after(inside))
    outline = outline.after(word_of(left)).join(outline.after(word_of(right)))
    outline = outline.after_call(at_entry.after(word_of(inside)))
    expect outline == trace.outline()
  }
}

test "each lane is changed by itself" (lines: [Lines; lane_count], change: Change) {
  lanes = Lanes { bits: lines.load_le64(0) }
  var in_use = List<Int>(), left = copy lanes
  while left.take_first() is some(lane) { in_use.push(lane) }
  for lane in 0..lane_count {
    expect lanes.after(change).at(lane) == change.apply(lines[lane])
    expect in_use.has(lane) == (lines[lane] != 0)
  }
}
