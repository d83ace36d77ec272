// The model of `strip` that its claims are about, and the lemmas that they need.
part of tags

// A Candidate, with no limit on its numbers.
spec data Opening { start: Int, place: Place, survivors: Int }
spec data Scan { kept: List<u8>, open: List<Opening> }

spec fn as_scan(kept: [u8], open: [Candidate]) -> Scan {
  Scan {
    kept,
    open: open.map(one => Opening { start: one.start, place: one.place, survivors: one.survivors }),
  }
}

spec fn Scan.is_valid(self) -> Bool {
  every at, one in @open {
    0 <= one.survivors <= at
      and 0 <= one.start < @kept.size
      and every outer in 0..at { @open[outer].start < one.start }
  }
}

// The place of the last of the first `depth` candidates.
spec fn Scan.place_at(self, depth: Int) -> Place {
  if 0 < depth <= @open.size { @open[depth - 1].place } else { :outside }
}

spec fn Scan.place(self) -> Place { @place_at(@open.size) }

// How many candidates would outlast one that began here and failed.
spec fn Scan.survivors(self) -> Int {
  if @open.size == 0 or @place() is :in_quotes(_) {
    @open.size
  } else {
    @open[@open.size - 1].survivors
  }
}

// Keeps the first `depth` candidates, and gives the byte to the last of them.
spec fn Scan.advanced(self, depth: Int, byte: u8) -> Scan {
  if not (0 < depth <= @open.size) { return Scan { kept: @kept + [byte], open: [] } }
  last = @open[depth - 1]
  Scan {
    kept: @kept + [byte],
    open: @open[..depth - 1] + [Opening { ..last, place: last.place.after(byte) }],
  }
}

spec fn Scan.after(self, byte: u8) -> Scan {
  require @is_valid()
  claim result.is_valid()

  if byte == '<' {
    opening = Opening { start: @kept.size, place: :opened, survivors: @survivors() }
    return Scan { kept: @kept + [byte], open: @open + [opening] }
  }

  if @open.last() is some(latest) and latest.place.is_closed_by(byte) {
    closed = Scan { kept: @kept[..latest.start], open: @open[..@open.size - 1] }
    return if has_layout_name(@kept[latest.start..] + [byte]) {
      closed.keeping(' ')
    } else {
      closed
    }
  }

  @keeping(byte)
}

spec fn Scan.keeping(self, byte: u8) -> Scan {
  require @is_valid()
  claim result.is_valid()

  latest = @open.last() else return @advanced(0, byte)
  has_failed = latest.place.after(byte) is :outside
    or (latest.place.is_loose_quote(byte) and @place_at(latest.survivors) == :in_quotes(byte))
  @advanced(if has_failed { latest.survivors } else { @open.size }, byte)
}

spec fn scanned(line: [u8]) -> Scan {
  claim result.is_valid()

  byte = line.last() else return Scan { kept: [], open: [] }
  scanned(line[..line.size - 1]).after(byte)
}

// True if all that has been kept may yet turn out to be a tag.
spec fn Scan.may_vanish(self) -> Bool {
  @kept.size == 0 or (@open.size > 0 and @open[0].start == 0)
}

// The scan that has `inner`'s text and candidates after its own.
spec fn Scan.under(self, inner: Scan) -> Scan {
  moved = inner.open.map(one => Opening {
    start: @kept.size + one.start,
    place: one.place,
    survivors: if one.survivors == 0 { @survivors() } else { @open.size + one.survivors },
  })

  Scan { kept: @kept + inner.kept, open: @open + moved }
}

proof fn steps_on_top(outer: Scan, inner: Scan, byte: u8) {
  require outer.is_valid(),
    inner.is_valid(),
    outer.under(inner).is_valid(),
    inner.after(byte).may_vanish()
  require not (inner.place().is_loose_quote(byte)
    and outer.place_at(outer.survivors()) == :in_quotes(byte))
  claim outer.under(inner).after(byte) == outer.under(inner.after(byte))
}

// Markup is read in the same way whatever came before it.
proof fn scans_on_top(before: [u8], markup: [u8], size: Int) {
  require 0 <= size <= markup.size, scanned(markup[..size]).may_vanish()
  require not ends_an_open_value(before, markup)
  claim scanned(before + markup[..size]) == scanned(before).under(scanned(markup[..size]))
  decreases size

  if size > 0 {
    done = markup[..size - 1]
    byte = markup[size - 1]
    scans_on_top(before, markup, size - 1)
    steps_on_top(scanned(before), scanned(done), byte)
  }
}

proof fn carries_on_alike(a: [u8], b: [u8], rest: [u8]) {
  require scanned(a) == scanned(b)
  claim scanned(a + rest) == scanned(b + rest)

  if rest.size > 0 { carries_on_alike(a, b, rest[..rest.size - 1]) }
}
