// Why the spans have just the days that are free, in whatever order the periods come.

part of free_days

pub proof fn order_is_ignored(
  a: [Period],
  b: [Period],
  qualifying: List<Confinement>,
  diagnosed: Date?,
) {
  require every period in a { b.has(period) }
  require every period in b { a.has(period) }

  claim FreeDays.new(a, qualifying, diagnosed) == FreeDays.new(b, qualifying, diagnosed)

  of_a = a.filter_map(period => freed_by_stay(period, qualifying))
  of_b = b.filter_map(period => freed_by_stay(period, qualifying))
  prove every span in of_a { of_b.has(span) }
  prove every span in of_b { of_a.has(span) }
  spans.same_days_same_spans(joined(of_a), joined(of_b))
}
