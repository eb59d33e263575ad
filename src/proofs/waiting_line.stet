// What the proofs need to know about the heaps, and about a single grant.
part of waiting_line

spec fn are_heaps(lines: [Heap<Entry>]) -> Bool {
  every line in lines { is_heap(line.items(), is_ahead) }
}

spec fn only_grew(before: [Heap<Entry>], after: [Heap<Entry>]) -> Bool {
  after.size == before.size and every section, line in before {
    every entry in line.items() { after[section].items().has(entry) }
  }
}

spec fn has_entry(lines: [Heap<Entry>], student: Int, own: Contender, at: Int) -> Bool {
  own.schedule.requests.get(at) is some(request)
    and if not request.is_on_hold {
      lines.get(request.section) is some(line) and any entry in line.items() {
        entry.student == student and entry.at == at and entry.rank == rank(own, request)
      }
    }
}

spec fn stands_in(lines: [Heap<Entry>], student: Int, own: Contender) -> Bool {
  every at in 0..own.schedule.requests.size { has_entry(lines, student, own, at) }
}

spec fn all_stand_in(lines: [Heap<Entry>], contenders: [Contender]) -> Bool {
  every student, own in contenders { stands_in(lines, student, own) }
}

spec fn Entry.stands_for_request(self, contenders: [Contender], section: Int) -> Bool {
  contenders.get(@student) is some(own)
    and own.schedule.requests.get(@at) is some(request)
    and request.section == section
    and not request.is_on_hold
    and @rank == rank(own, request)
}

proof fn stays_fair(
  catalog: Catalog,
  was: Schedule,
  before: Schedule,
  granted: Request,
  after: Schedule,
) {
  require is_fair_outcome(catalog, was, before) and before.requests.has(granted)
  require not granted.is_on_hold
  require identical(before.after_grant(catalog, granted), after)
  claim is_fair_outcome(catalog, was, after)
}
