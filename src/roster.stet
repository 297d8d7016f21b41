// The plants on the command line, and the files that belong to each. They're the varieties to
// compare, or with --identify the tubers to name. Both are named and pooled by the same rules, with
// the same messages, so here "variety" stands for a tuber too.
import ./owners { Variety, max_varieties }
import ./source { Source }

pub data Sample { variety: Variety, source: Source }

// A mistake in which files were given, or what they're called.
pub data Refused { message: Text }

// A variety's number is the position of its name.
pub type Roster { pub readonly names: List<Text> = [], pub readonly samples: List<Sample> = [] }

pub fn Roster.new() -> Roster { Roster {} }

// Adds a variety that's named after its one file.
pub fn Roster.add_file(edit self, take source: Source) {
  name = name_from(source.name)

  // To pool a/reads.fq with b/reads.fq would pass off what they share as one variety's markers.
  if @names.has(name) {
    fail Refused { message: "two files would both be the variety {name}; name them with --sample" }
  }

  variety = @add_variety(name)
  @samples.push(Sample { variety, source })
}

// Adds a file to the variety with this name, which may be new.
pub fn Roster.add_named(edit self, name: Str, take source: Source) {
  variety = if @names.find(name) is some(number) { Variety(number) } else { @add_variety(name) }

  // Counting a file twice would double the support for its reading errors.
  if @samples.any(
    other => other.variety == variety and other.source.stat.is_same_file(source.stat)
  ) {
    fail Refused { message: "{source.name} is given twice for the variety {name}" }
  }

  @samples.push(Sample { variety, source })
}

// No file stands for two varieties, by any spelling or link.
pub spec fn are_apart(samples: [Sample]) -> Bool {
  every one in samples {
    every other in samples {
      one.variety == other.variety or not one.source.stat.is_same_file(other.source.stat)
    }
  }
}

// Fails if a variety would be its own rival. Tubers needn't pass this, since they have no rivals.
pub fn Roster.check_apart(self) {
  claim succeeds == are_apart(@samples)

  var first_uses = Map<(Int, Int), Int>()
  for at, sample in @samples {
    invariant every file, use in first_uses { 0 <= use < at and @samples[use].file_id() == file }
    invariant every earlier in 0..at {
      first_uses.get(@samples[earlier].file_id()) is some(use)
        and @samples[use].variety == @samples[earlier].variety
    }

    first = @samples[first_uses.get_or_insert(sample.file_id(), at)]
    if first.variety != sample.variety {
      both = "{@describe(first)}, and {@describe(sample)}"
      fail Refused { message: "one file can't stand for two varieties: {both}" }
    }
  }
}

fn Sample.file_id(self) -> (Int, Int) { (@source.stat.device, @source.stat.inode) }

fn Roster.describe(self, sample: Sample) -> Text {
  "{sample.source.name} for {@names[Int(sample.variety)]}"
}

// Returns each variety's files, in the order of their numbers.
pub fn Roster.grouped_sources(self) -> List<List<Source>> {
  var sources = List.filled(@names.size, List<Source>())
  for sample in @samples { sources[Int(sample.variety)].push(sample.source) }
  sources
}

fn Roster.add_variety(edit self, name: Str) -> Variety {
  if not is_name(name) {
    fail Refused { message: "\"{name}\" can't be a variety's name" }
  }

  if @names.size >= max_varieties {
    fail Refused { message: "at most {max_varieties.with_commas()} varieties can be compared" }
  }

  @names.push(name)
  Variety(@names.size - 1)
}

// Any other name would spoil the report's lines or columns.
pub fn is_name(name: Str) -> Bool {
  not (name.is_blank() or name.starts_with("#") or name.chars.any(c => c.is_unsafe_to_print()))
}

// Returns a file's name without its folder or its extension, which may be followed by .gz.
fn name_from(path: Str) -> Text {
  file_name = path.cut_last('/').1 else path
  file_name.trim_suffix(".gz").cut_last('.').0
}

expect name_from("field.2/cv.yana.fa") == "cv.yana"
expect name_from("yana.fq.gz") == "yana"
expect name_from("field.2/yana") == "yana"
