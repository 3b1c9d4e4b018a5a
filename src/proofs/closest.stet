// Counting from 0 reaches every combination of the sections' choices.
part of closest

spec fn is_combination(by_section: [List<Choice>], picks: [Pick]) -> Bool {
  picks.size == by_section.size
    and every at, pick in picks { choices.has_pick(by_section[at], pick) }
}

spec fn numbered(by_section: [List<Choice>], number: Int) -> [Pick] {
  each = by_section.first() else return []
  if each.size == 0 or number < 0 { return [] }
  [each[number % each.size].pick] + numbered(by_section[1..], number / each.size)
}

spec fn number_of(by_section: [List<Choice>], picks: [Pick]) -> Int {
  claim result >= 0
  claim if is_combination(by_section, picks) {
    result < combinations(by_section) and numbered(by_section, result) == picks
  }

  each = by_section.first() else return 0
  pick = picks.first() else return 0
  digit = each.find_where(choice => choice.pick == pick) else return 0
  digit + each.size * number_of(by_section[1..], picks[1..])
}

proof fn has_a_combination(by_section: [List<Choice>]) {
  require every each in by_section { each.size > 0 }
  claim combinations(by_section) >= 1

  if by_section.size > 0 { has_a_combination(by_section[1..]) }
}
