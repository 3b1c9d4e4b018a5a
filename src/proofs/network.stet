// Facts about the tree of ducts.
part of network

// No room is left out of a trunk's required airflow or the fan's, and none is counted twice.
pub proof fn carries_the_rooms_beyond(network: Network) {
  claim network.required == rooms_beyond(network.sections, none)
  claim every at, section in network.sections {
    section.required == rooms_beyond(network.sections, at)
  }

  cut_is_level(network, none, network.sections.size)
  prove every at, section in network.sections {
    section.required == rooms_beyond(network.sections, at)
  } by {
    cut_is_level(network, at, network.sections.size)
  }
}

spec fn rooms_beyond(sections: [Section], source: Size?) -> Int {
  range_list(0, sections.size).sum(end => {
    if sections[end].room is not none and leads_to(sections, source, end) {
      sections[end].required
    } else {
      0
    }
  })
}

// If the tree is cut off just before index `cut`, this is the air from `source` that leaves it by
// section `at`, into a room or across the cut.
spec fn leaving(sections: [Section], source: Size?, cut: Int, at: Int) -> Int {
  section = sections.get(at) else return 0
  is_end = (section.parent else -1) < cut and (at >= cut or section.room is not none)
  if is_end and leads_to(sections, source, at) { section.required } else { 0 }
}

// Wherever the tree is cut, the same air leaves it.
proof fn cut_is_level(network: Network, source: Size?, cut: Int) {
  require (source else 0) <= cut <= network.sections.size, (source else 0) < network.sections.size
  decreases cut
  claim range_list(0, network.sections.size).sum(at => leaving(network.sections, source, cut, at))
    == if source is some(at) { network.sections[at].required } else { network.required }

  sections = network.sections
  all = range_list(0, sections.size)
  if cut == (source else 0) {
    if source is some(first) {
      sum_differs_at(all, first, at => leaving(sections, source, cut, at), _ => 0)
    } else {
      prove all.sum(at => if sections[at].parent is none { sections[at].required } else { 0 })
        == required_from(sections, none)
    }
  } else {
    cut_is_level(network, source, cut - 1)
    last = Size(cut - 1)
    if sections[last].room is none and leads_to(sections, source, last) {
      prove all.sum(at => if sections[at].parent == last { sections[at].required } else { 0 })
        == required_from(sections, last)
      sum_differs_at(
        all,
        last,
        at => leaving(sections, source, cut, at),
        at => leaving(sections, source, last, at)
          + if sections[at].parent == last { sections[at].required } else { 0 },
      )
    } else {
      sum_same(
        all,
        at => leaving(sections, source, cut, at),
        at => leaving(sections, source, last, at),
      )
    }
  }
}

// Losses only add up along a path, so some room's path loses as much as the one to `at`.
pub proof fn has_room_beyond(network: Network, losses: [Loss], at: Int) {
  require 0 <= at < network.sections.size, losses.size == network.sections.size
  require every loss in losses { loss >= 0 }
  decreases network.sections.size - at
  claim any end in 0..network.sections.size {
    network.sections[end].room is not none
      and path_total(network.sections, losses, end) >= path_total(network.sections, losses, at)
  }

  if network.sections.find_where(section => section.parent == at) is some(branch) {
    has_room_beyond(network, losses, branch)
  }
}

proof fn parent_leads_there_too(sections: [Section], at: Size, parent: Size, end: Int) {
  require parent < at < sections.size, sections[at].parent == parent
  decreases max(end, 0)
  claim if leads_to(sections, at, end) { leads_to(sections, parent, end) }

  if sections.get(end)?.parent is some(before) and before < end {
    parent_leads_there_too(sections, at, parent, before)
  }
}
