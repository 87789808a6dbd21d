// Keeps many short names in one text, and finds them by hashing.

pub type Names { pub readonly text: Text, bounds: List<Size> }

pub fn Names.new() -> Names { Names { text: "", bounds: [0] } }
pub fn Names.count(self) -> Size { @bounds.size - 1 }
pub fn Names.get(self, number: Size) -> Str { @text[@bounds[number]..@bounds[number + 1]] }

// Starts fetching these names from memory.
pub fn Names.prefetch(self, numbers: [Size]) {
  for number in numbers { @text.bytes.prefetch(@bounds[number]) }
}

pub fn Names.push(edit self, name: Str) {
  @text.add(name)
  @bounds.push(@text.size)
}

pub fn Names.extend(edit self, later: Names) {
  start = @text.size
  for end in later.bounds[1..] { @bounds.push(start + end) }
  @text.add(later.text)
}

// A slot has 0 if it's empty, or else one more than a name's number. At least half are empty.
pub type Index { slots: List<u32> }

pub data Repeated { first: Size, again: Size }

// Fails at the first name that's the same as an earlier one.
pub fn Index.new(names: Names) -> Index {
  var index = Index { slots: List.filled(2 << names.count().bit_width(), u32(0)) }
  for number in 0..names.count() {
    slot = index.slot_for(names, names.get(number))
    if index.slots[slot] > 0 {
      fail Repeated { first: index.slots[slot] - 1, again: number }
    }

    index.slots[slot] = u32(number + 1)
  }

  index
}

// `names` are the ones that the index was made of.
pub fn Index.find(self, names: Names, name: Str) -> Size? {
  Size.of(Int(@slots[@slot_for(names, name)]) - 1)
}

// Returns the slot that has the name, or the empty one where it would go.
fn Index.slot_for(self, names: Names, name: Str) -> Int {
  last = @slots.size - 1
  var slot = Int(hash(name) & u64(last))
  while @slots[slot] > 0 and names.get(@slots[slot] - 1) != name { slot = (slot + 1) & last }
  slot
}

fn hash(name: [u8]) -> u64 {
  var state = u64(name.size), rest = name
  while rest.size > 8 {
    state = mix(state ^ rest.load_le64(0))
    rest = rest[8..]
  }

  last = if name.size >= 8 { name.load_le64(name.size - 8) } else { name.load_le64_padded() }
  mix(mix(state ^ last))
}

fn mix(word: u64) -> u64 {
  odd: u64 = 0x9e37_79b9_7f4a_7c15
  (word *% odd) ^ word.mul_high(odd)
}
