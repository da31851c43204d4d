// Names for the addresses in the code, which outlast a rebuild.
import ./isa { Address }
import ./syntax

pub data Label { name: Text, address: Address }

// Labels at one address are in the order of their file.
pub type Labels { pub readonly by_address: List<Label> = [] }
  claim every i in 0..@by_address.size {
    every j in i + 1..@by_address.size { @by_address[i].address <= @by_address[j].address }
  }

pub fn Labels.new() -> Labels { Labels {} }

// Each line is NAME ADDRESS.
pub fn parse(text: Str) -> Labels {
  var listed = List<Label>(), names = Set<Text>()
  for row in syntax.rows(text) {
    [name, address] = row.text.words().list() else fail row.problem("expected NAME ADDRESS")
    listed.push(Label {
      name: row.name(name),
      address: u16(row.number(address, "an address", 0, isa.max_image_size - 1)),
    })

    if not names.add(name) { fail row.problem("{name} is listed twice") }
  }

  Labels { by_address: listed.sorted_by(label => label.address) }
}

fn Labels.nearest(self, address: Address) -> read Label? {
  claim (result is none) == @by_address.all(label => label.address > address)
  claim if result is some(found) {
    found.address <= address
      and not @by_address.any(label => found.address < label.address <= address)
      and @by_address.has(found)
  }

  last = try @by_address.get(@by_address.partition_point(label => label.address <= address) - 1)
  @by_address[@by_address.partition_point(label => label.address < last.address)]
}

// Returns a name such as "now" or "reset+2".
pub fn Labels.name_of(self, address: Address) -> Text? {
  label = try @nearest(address)
  if label.address == address { label.name } else { "{label.name}+{address - label.address}" }
}
