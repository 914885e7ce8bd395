// Why the tariff that's read is the one in the file.
part of tariff_file

// The draft has just what these lines say.
spec fn Draft.records(self, all: [Entry]) -> Bool {
  rules.hour_lines(all) == (if @hour is some(price) { [:hour(price)] } else { [] })
    and rules.evening_lines(all)
      == (if @evening is some(e) { [:evening(e.price, e.start, e.end)] } else { [] })
    and rules.day_lines(all) == (if @day is some(price) { [:day(price)] } else { [] })
    and rules.free_lines(all) == (if @free is some(minutes) { [:free(minutes)] } else { [] })
    and rules.offset_lines(all) == (if @offset is some(offset) { [:offset(offset)] } else { [] })
    and rules.change_lines(all) == @changes.map(change => Entry.change(change.at, change.offset))
    and @changes.size <= 400
    and rules.fill(all, @calendar)
    and rules.on_lines(all).size == @on_line_count
    and rules.has_on_evening(all) == @needs_evening
}
