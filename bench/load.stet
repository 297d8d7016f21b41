// Prints one made-up file of the load that the program is timed on. bench/time.sh runs it.
//
// load reads N: the FASTQ reads of variety N
// load genome N: the assembled FASTA genome of variety N
import io
import random { Rng }

const read_count = 2_500_000
const read_size = 150
const genome_size = 20_000_000
const chloroplast_size = 155_000
const chloroplast_reads = 450 * chloroplast_size / read_size
const assembly_size = 200_000_000

// A letter is held as its position in this, so the letter that pairs with it is 3 minus that.
const alphabet = "ACGT"

fn random_letters(edit rng: Rng, size: Int) -> List<u8> {
  List.filled_by(size, _ => u8(rng.below(4)))
}

// Changes one letter in `spacing`, on average.
fn mutate(edit rng: Rng, edit letters: [u8], spacing: Int) {
  for edit letter in letters {
    if rng.below(spacing) == 0 { letter = (letter + 1 + u8(rng.below(3))) % 4 }
  }
}

// Returns a genome of which a fifth is slightly changed copies of 40 repeats.
fn ancestor(size: Int) -> List<u8> {
  var rng = random.new(1), genome = List<u8>()
  repeats = List.filled_by(40, _ => random_letters(edit rng, 5000))
  while genome.size < size {
    var repeat = copy repeats[rng.below(repeats.size)]
    mutate(edit rng, edit repeat, 50)
    genome.append(random_letters(edit rng, 4 * repeat.size) + repeat)
  }

  genome
}

fn descendant(take genome: List<u8>, number: Int) -> List<u8> {
  var rng = random.new(100 + number)
  mutate(edit rng, edit genome, 100)
  genome
}

fn write_reads<E>(variety: Int, add: fn([u8]) fails E) {
  var plastid_rng = random.new(2), rng = random.new(200 + variety)
  chloroplast = random_letters(edit plastid_rng, chloroplast_size)
  original = ancestor(genome_size)
  var dozen = List.filled_by(12, number => number)
  rng.shuffle(edit dozen)
  copies = dozen[..4].map(number => descendant(original, number))

  for number in 0..read_count {
    is_chloroplast = rng.below(read_count) < chloroplast_reads
    origin = if is_chloroplast { chloroplast[..] } else { copies[rng.below(4)][..] }
    var letters = copy origin[rng.below(origin.size - read_size)..][..read_size]
    if rng.below(2) == 0 { letters = letters.reversed().map(letter => 3 - letter) }
    mutate(edit rng, edit letters, 300)

    // Today's sequencers give a few levels of quality, and mostly the best.
    scores = letters.map(_ => if rng.below(12) == 0 { "::,"[rng.below(3)] } else { 'F' })
    add(concat(["@v{variety}.{number}\n", spell(letters), "\n+\n", scores, "\n"]))
  }
}

fn write_genome<E>(variety: Int, add: fn([u8]) fails E) {
  genome = descendant(ancestor(assembly_size), variety)
  for number, chromosome in genome.chunks(assembly_size / 10).list() {
    add(">chromosome{number}\n")
    for line in chromosome.chunks(60) { add(concat([spell(line), "\n"])) }
  }
}

fn spell(letters: [u8]) -> List<u8> { letters.map(letter => alphabet[Int(letter)]) }

fn main() -> u8 {
  [kind, number] = Env.args() else return 2
  variety = number.to_int() else return 2
  io.with_stdout(add => {
    if kind == "reads" { write_reads(variety, add) } else { write_genome(variety, add) }
  })

  0
}
