// A set of packet numbers that are close together, with a bit for each.

// A packet's position in its stream, counting from 0.
pub type PacketNumber = Int where 0 <= it < 1 << 32

// Word `i` of the whole stream has the bits of packets `64 * i` and up.
const word_count = 1 << 26
type WordIndex = Int where 0 <= it < word_count

// Only the words from the first to the last that isn't zero are stored, so a set's size doesn't
// depend on how far the stream has gone.
pub type PacketSet { run: Run = Run {} }
  claim @run.is_trimmed()

// Some words in a row. All the others count as zero.
type Run { first: WordIndex = 0, words: List<u64> = [] }

pub spec fn PacketSet.contains(self, number: Int) -> Bool {
  number >= 0 and has_bit(@run.word(number / 64), number % 64)
}

pub fn PacketSet.new() -> PacketSet {
  claim every number: Int { not result.contains(number) }

  PacketSet {}
}

pub fn PacketSet.has(self, number: PacketNumber) -> Bool {
  claim result == @contains(number)

  word = @run.words.get(number / 64 - @run.first) else return false
  (word >> (number % 64)) & 1 == 1
}

// Returns the lowest number, or none if the set is empty.
pub fn PacketSet.oldest(self) -> PacketNumber? {
  claim if result is some(oldest) { @contains(oldest) }
  claim every number: Int {
    if @contains(number) { result is some(oldest) and oldest <= number }
  }

  word = try @run.words.first()
  @run.first * 64 + word.trailing_zeros()
}

// Returns the set's number if it has exactly one.
pub fn PacketSet.only(self) -> PacketNumber? {
  claim if result is some(only) {
    @oldest() == only and every number: Int { @contains(number) == (number == only) }
  }

  if @run.words.size == 1 and @run.words[0].is_power_of_two() { @oldest() } else { none }
}

// Another of the set's numbers. So `only` returns none just if a set is empty or has several.
pub spec fn PacketSet.other_than(self, number: Int) -> PacketNumber {
  opaque

  require @contains(number), @only() is none
  claim @contains(result) and result != number

  last = @run.first + @run.words.size - 1
  index = if number / 64 == last { @run.first } else { last }
  skipped = if index == number / 64 { number % 64 } else { 64 }
  index * 64 + bit_other_than(@run.word(index), skipped)
}

spec fn bit_other_than(word: u64, skipped: Int) -> Int {
  opaque

  require word != 0, skipped == 64 or not word.is_power_of_two()
  claim has_bit(word, result) and result != skipped

  lowest = word.trailing_zeros()
  if lowest != skipped { lowest } else { 63 - word.leading_zeros() }
}

// Adds the number, or removes it if it's already there.
pub fn PacketSet.toggle(edit self, number: PacketNumber) {
  claim every n: Int { @contains(n) == ((old self).contains(n) != (n == number)) }

  @run.toggle(number / 64, [u64(1) << (number % 64)])
}

pub fn PacketSet.toggle_all(edit self, other: PacketSet) {
  claim every n: Int {
    @contains(n) == ((old self).contains(n) != other.contains(n))
  }

  @run.toggle(other.run.first, other.run.words)
}

spec fn word_at(words: [u64], at: Int) -> u64 { words.get(at) else 0 }

spec fn Run.word(self, index: Int) -> u64 { word_at(@words, index - @first) }

spec fn Run.is_trimmed(self) -> Bool {
  @first + @words.size <= word_count
    and (@words.size == 0 or (@words[0] != 0 and @words[@words.size - 1] != 0))
}

fn Run.toggle(edit self, first: WordIndex, words: [u64]) {
  proved require @is_trimmed(), first + words.size <= word_count
  claim @is_trimmed()
  claim every index: Int {
    @word(index) == (old self).word(index) ^ word_at(words, index - first)
  }

  if words.is_empty() { return }
  @cover(first, first + words.size)
  skipped = first - @first
  for at, word in words { @words[skipped + at] ^= word }
  @trim()
}

// Pads the words with zeros, until they include those in `from..to`.
fn Run.cover(edit self, from: WordIndex, to: Size) {
  proved require @first + @words.size <= word_count, to <= word_count
  claim @first <= from and to <= @first + @words.size <= word_count
  claim every index: Int { @word(index) == (old self).word(index) }

  if @words.is_empty() { @first = from }
  if from < @first {
    @words = List.filled(@first - from, u64(0)) + @words
    @first = from
  }

  @words.grow_to(to - @first, 0)
}

fn Run.trim(edit self) {
  proved require @first + @words.size <= word_count
  claim @is_trimmed()
  claim every index: Int { @word(index) == (old self).word(index) }

  @words.truncate((@words.find_last_where(word => word != 0) else -1) + 1)
  leading = @words.find_where(word => word != 0) else return
  @words.remove_range(0, leading)
  @first += leading
}
