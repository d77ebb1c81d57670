// Figures, and calls of them.
import unicode
import ./floor { Lineup }

// The length of a figure or of a phrase.
pub type Beats = Int where 1 <= it <= 999

pub fn parse_beats(text: Str) -> Beats? { Beats.of(try unicode.trim(text).parse_digits(10)) }

// The lengths that a figure can be danced in. The first is the usual one.
pub type Timings = List<Beats> where it.size > 0

// Whether a figure comes from a figure file or from the dance, where it may replace a usual one.
pub type Origin = usual | own(note: Text, is_changed: Bool)

pub data Figure {
  name: Text,
  timings: Timings,
  // For each lineup that the figure can start from, the one that it ends in.
  results: Map<Lineup, Lineup>,
  // The starting positions, in words.
  needs: Text,
  origin: Origin = :usual,
}

// How many times running a figure is danced.
pub type Count = Int where 1 <= it <= 9

// A figure, danced `count` times running in one of its lengths.
pub data Call { figure: Frozen<Figure>, length: Beats, count: Count = 1 }

// Returns how much of the tune the call takes.
pub fn Call.beats(self) -> Int { @count * @length }

// Where the figure leaves the dancers if it's danced so many times, or none if one can't start.
pub spec fn Figure.repeated(self, start: Lineup, times: Size) -> Lineup? {
  if times == 0 { return start }
  from = @repeated(start, times - 1) else return none
  @results.get(from)
}

pub spec fn Call.outcome(self, start: Lineup) -> Lineup? { @figure.repeated(start, @count) }

// Returns none if the figure can't start from there, or from where an earlier time leaves everyone.
// It's inline for the search for endings, which calls it for every figure at every beat.
pub inline fn Call.after(self, before: Lineup) -> Lineup? {
  claim result == @outcome(before)

  var lineup = before
  for done in 0..@count {
    invariant @figure.repeated(before, done) == lineup

    lineup = try @figure.results.get(lineup)
  }

  lineup
}

pub fn Call.is_usual(self) -> Bool { @length == @figure.timings[0] }

// Two names mean the same figure if they differ only in capitals and spacing.
pub fn name_key(name: Str) -> Text { unicode.words(unicode.nfc(unicode.lower(name))).join(" ") }

// What a name stands for. Only a dance's own figure can be faulty.
pub type Listing = sound(Frozen<Figure>) | faulty(line_to_fix: Int)

// The figures that a dance may use, in the order that their names were first defined.
pub type Book { by_name: Map<Text, Listing> = Map() }

pub fn Book.new() -> Book { Book {} }

pub fn Book.look_up(self, name: Str) -> Listing? { @by_name.get(name_key(name)) }

// The same, for a name that's already a `name_key`.
pub spec fn Book.listing(self, key: Str) -> Listing? { @by_name.get(key) }

// Returns none for a faulty figure, too.
pub fn Book.find(self, name: Str) -> Frozen<Figure>? {
  if @look_up(name) is some(:sound(figure)) { figure } else { none }
}

// Takes the place of whatever had that name.
pub fn Book.put(edit self, name: Str, take listing: Listing) { @by_name[name_key(name)] = listing }

// Returns every sound figure in each of its timings, with no count.
pub fn Book.calls(self) -> List<Call> {
  claim every _, listing in @by_name {
    if listing is :sound(figure) {
      every length in figure.timings {
        any call in result { identical(call, Call { figure, length }) }
      }
    }
  }

  claim every call in result { call.figure.timings.has(call.length) and call.count == 1 }
  claim every call in result {
    any _, listing in @by_name { identical(listing, :sound(call.figure)) }
  }

  @by_name
    .filter_map((_, listing) => if listing is :sound(figure) { figure } else { none })
    .flat_map(figure => figure.timings.map(length => Call { figure, length }))
}
