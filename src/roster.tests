type Step = add(u8) | add_spare | remove(u8) | grow | mark_filed

test "a roster agrees with a plain set" (steps: List<Step>) {
  var roster = Roster.new(), members = Set<Int>(), recent = Set<Int>(), limit = 1
  roster.grow()
  for step in steps {
    match step {
      :add(pick) => {
        roster.add(pick % limit)
        members.add(pick % limit)
        recent.add(pick % limit)
      }
      :add_spare => {
        limit = max(limit, members.size + 1)
        spare = roster.add_spare()
        expect spare < limit and not members.has(spare)
        members.add(spare)
        recent.add(spare)
      }
      :remove(pick) => if members.has(pick % limit) {
        expect roster.is_filed(pick % limit) != recent.has(pick % limit)
        roster.remove(pick % limit)
        _ = members.swap_remove(pick % limit)
        _ = recent.swap_remove(pick % limit)
      }
      :grow => {
        roster.grow()
        limit += 1
      }
      :mark_filed => {
        roster.mark_filed()
        recent.clear()
      }
    }

    expect roster.members().map(number => Int(number)).sorted() == members.keys().sorted()
    expect roster.recent().map(number => Int(number)).sorted() == recent.keys().sorted()
  }
}
