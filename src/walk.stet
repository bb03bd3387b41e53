// Lists a forest from top to bottom. Its items are numbered, and each links to its parent, if any.

pub data Place { at: Size, depth: Size }

pub spec fn visits(places: [Place], at: Int) -> Int { places.count(place => place.at == at) }

// How often an item with this link should be visited: once for a root, or as often as its parent.
pub spec fn due(places: [Place], link: Size?) -> Int {
  if link is some(parent) { visits(places, parent) } else { 1 }
}

// Whether an item at this depth, listed after `places[..end]`, would be seen to hang from `link`.
pub spec fn hangs_from(places: [Place], end: Int, link: Size?, depth: Int) -> Bool {
  parent = link else return depth == 0
  end <= places.size and any above in 0..end {
    places[above].at == parent
      and places[above].depth == depth - 1
      and every between in above + 1..end { places[between].depth >= depth }
  }
}

// Each item is followed by its children. Siblings, and roots, are listed as they are in `order`.
pub fn depth_first(links: [Size?], order: [Size]) -> List<Place> {
  proved require every link in links {
    if link is some(parent) { parent < links.size }
  }

  proved require every at in order { at < links.size }
  proved require every at in 0..links.size { order.count_of(at) == 1 }
  claim every place in result { place.at < links.size }
  claim every at, link in links { visits(result, at) == due(result, link) }
  claim result.all_distinct(place => place.at)
  claim every index, place in result { hangs_from(result, index, links[place.at], place.depth) }

  // A chain may be too deep for recursion, so this uses a stack, which has the first on top.
  var pending = List<Place>(), children = List.filled(links.size, List<Size>())
  for done, at in reverse order {
    invariant children.size == links.size
    invariant every place in pending {
      place.at < links.size and links[place.at] is none and place.depth == 0
    }

    invariant every item, link in links {
      visits(pending, item) == if link is none { order[done..].count_of(item) } else { 0 }
    }

    invariant every parent, list in children {
      every child in list { child < links.size and links[child] == parent }
    }

    invariant every parent, list in children {
      every item, link in links {
        list.count_of(item) == if link == parent { order[done..].count_of(item) } else { 0 }
      }
    }

    if links[at] is some(parent) {
      children[parent].push(at)
    } else {
      pending.push(Place { at, depth: 0 })
    }
  }

  var places = List<Place>()
  while pending.pop() is some(place) {
    invariant every each in places { each.at < links.size }
    invariant every each in pending { each.at < links.size }
    invariant every item, link in links {
      visits(places, item) + visits(pending, item) == due(places, link)
    }

    invariant every item in 0..links.size { visits(places, item) + visits(pending, item) <= 1 }
    invariant places.all_distinct(each => each.at)
    invariant every index, each in places { hangs_from(places, index, links[each.at], each.depth) }
    invariant every each in pending { hangs_from(places, places.size, links[each.at], each.depth) }
    invariant every j in 0..pending.size {
      every i in 0..j { pending[i].depth <= pending[j].depth }
    }

    prove visits(places, place.at) == 0
    prove every each in pending { each.depth <= place.depth }
    spec waiting = pending
    places.push(place)
    prove every each in pending { hangs_from(places, places.size, links[each.at], each.depth) }
    prove hangs_from(places, places.size, place.at, place.depth + 1)
    pending.append(children[place.at].map(at => Place { at, depth: place.depth + 1 }))
    prove every item in 0..links.size {
      visits(pending, item) == visits(waiting, item) + children[place.at].count_of(item)
    }
  }

  places
}
