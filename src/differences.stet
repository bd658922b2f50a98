// Finds the parts of a hole where two selections differ.
import ./rules { Stretch }

// Stretches that overlap each other, directly or through others, and the span that they cover.
// Either list may be empty.
pub data Difference { span: Stretch, best: List<Stretch>, greedy: List<Stretch> }

type Method = best | greedy

// Neither selection may overlap itself. The result is in depth order.
pub fn between(best: [Stretch], greedy: [Stretch]) -> List<Difference> {
  var all = best.map(stretch => (stretch, Method.best))
  all.append(greedy.map(stretch => (stretch, Method.greedy)))
  all.sort_by(((stretch, _)) => stretch.start)

  var groups = List<Difference>()
  for (stretch, method) in all {
    if groups.last() is not some(last) or last.span.end <= stretch.start {
      groups.push(Difference { span: stretch, best: [], greedy: [] })
    }

    edit group = groups[groups.size - 1]
    group.span.end = max(group.span.end, stretch.end)
    match method {
      :best => group.best.push(stretch)
      :greedy => group.greedy.push(stretch)
    }
  }

  groups.retain(group => group.best != group.greedy)
  groups
}
