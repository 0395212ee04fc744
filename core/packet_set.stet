// A set of packet numbers that are close together, with a bit for each.

// A packet's position in its stream, counting from 0.
pub type PacketNumber = Int where 0 <= it < 1 << 32

// Word `i` of the whole stream has the bits of packets `64 * i` and up.
type WordIndex = Int where 0 <= it < 1 << 26

// Only the words from the first to the last that isn't zero are stored, so a set's size doesn't
// depend on how far the stream has gone.
pub type PacketSet { first_word: WordIndex = 0, words: List<u64> = [] }

pub fn PacketSet.new() -> PacketSet { PacketSet {} }

pub fn PacketSet.has(self, number: PacketNumber) -> Bool {
  (@word(number / 64) >> (number % 64)) & 1 == 1
}

// Returns the lowest number, or none if the set is empty.
pub fn PacketSet.oldest(self) -> PacketNumber? {
  word = try @words.first()
  @first_word * 64 + word.trailing_zeros()
}

// Returns the set's number if it has exactly one.
pub fn PacketSet.only(self) -> PacketNumber? {
  if @words.size == 1 and @words[0].is_power_of_two() { @oldest() } else { none }
}

// Adds the number, or removes it if it's already there.
pub fn PacketSet.toggle(edit self, number: PacketNumber) {
  @toggle_words(number / 64, [u64(1) << (number % 64)])
}

pub fn PacketSet.toggle_all(edit self, other: PacketSet) {
  @toggle_words(other.first_word, other.words)
}

fn PacketSet.word(self, index: Int) -> u64 { @words.get(index - @first_word) else 0 }

fn PacketSet.toggle_words(edit self, first_word: WordIndex, words: [u64]) {
  if words.is_empty() { return }
  @cover(first_word, first_word + words.size)
  skipped = first_word - @first_word
  for at, word in words { @words[skipped + at] ^= word }
  @trim()
}

// Pads the stored words with zeros, until they include those in `from..to`.
fn PacketSet.cover(edit self, from: WordIndex, to: Int) {
  if @words.is_empty() { @first_word = from }
  if from < @first_word {
    @words = List.filled(@first_word - from, u64(0)) + @words
    @first_word = from
  }

  @words.grow_to(to - @first_word, 0)
}

fn PacketSet.trim(edit self) {
  while @words.last() is some(word) and word == 0 { @words.pop() }
  leading = @words.find_where(word => word != 0) else return
  @words.remove_range(0, leading)
  @first_word += leading
}
