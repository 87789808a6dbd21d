// Follows overflow routes. Links are numbered from 0, and `routes[link]` is the link that it
// overflows onto, or none for a final link, whose blocked calls are lost.

// Each of these links overflows onto the next, and the last onto the first.
pub data Loop { links: List<Size> }

// Returns how many hops each link is from a final link. That's one more than for the link that it
// overflows onto, so the routes can't loop.
pub fn hops_to_final(routes: [Size?]) -> List<Size> {
  require routes.all(route => route is not some(link) or link < routes.size)

  claim if succeeds { result.size == routes.size }
  claim if succeeds {
    every link in 0..routes.size { is_counted(routes, result, link) }
  }

  claim if fails Loop { links } { is_loop(routes, links) }

  var hops = List<Size>.filled(routes.size, 0), marks = List<Mark>.filled(routes.size, :unseen)
  var path = List<Size>()
  for start in 0..routes.size {
    invariant are_counts_right(routes, hops, marks), is_marked(marks, path), path.size == 0
    invariant every earlier in 0..start { marks[earlier] is :counted }

    var next: Size? = start
    while next is some(link) and marks[link] is not :counted {
      invariant are_counts_right(routes, hops, marks), is_marked(marks, path), is_path(routes, path)
      invariant every earlier in 0..start { marks[earlier] is :counted }
      invariant if path.size == 0 {
        next == start
      } else {
        path[0] == start and next == routes[path[path.size - 1]]
      }

      if marks[link] is :on_path(at) { fail Loop { links: copy path[at..] } }
      marks[link] = :on_path(path.size)
      path.push(link)
      next = routes[link]
    }

    while path.pop() is some(link) {
      invariant are_counts_right(routes, hops, marks), is_marked(marks, path), is_path(routes, path)
      invariant every earlier in 0..start { marks[earlier] is :counted }
      invariant if path.size == 0 {
        marks[start] is :counted
      } else {
        path[0] == start and leads_to_counted(routes, marks, path[path.size - 1])
      }

      hops[link] = if routes[link] is some(onto) { hops[onto] + 1 } else { 0 }
      marks[link] = :counted
    }
  }

  hops
}

type Mark = unseen | on_path(Size) | counted

spec fn is_counted(routes: [Size?], hops: [Size], link: Int) -> Bool {
  hops[link] == if routes[link] is some(onto) { hops[onto] + 1 } else { 0 }
}

spec fn is_loop(routes: [Size?], links: [Size]) -> Bool {
  links.size > 0 and is_path(routes, links) and routes[links[links.size - 1]] == links[0]
}

spec fn is_path(routes: [Size?], links: [Size]) -> Bool {
  (every link in links { link < routes.size })
    and every i in 1..links.size { routes[links[i - 1]] == links[i] }
}

spec fn are_counts_right(routes: [Size?], hops: [Size], marks: [Mark]) -> Bool {
  every link in 0..routes.size {
    if marks[link] is :counted {
      is_counted(routes, hops, link) and leads_to_counted(routes, marks, link)
    }
  }
}

spec fn leads_to_counted(routes: [Size?], marks: [Mark], link: Int) -> Bool {
  if routes[link] is some(onto) { marks[onto] is :counted }
}

// The links that are marked as on the path are just those that are, each with its place.
spec fn is_marked(marks: [Mark], path: [Size]) -> Bool {
  (every at, link in path {
    link < marks.size and marks[link] is :on_path(marked) and marked == at
  })
    and every link, mark in marks {
      if mark is :on_path(at) { at < path.size and path[at] == link }
    }
}
