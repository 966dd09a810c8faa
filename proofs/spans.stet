// Why there's only one way to give a set of days as joined spans.

part of spans

pub proof fn same_days_same_spans(a: [Span], b: [Span]) {
  require is_joined(a), is_joined(b)
  require every day: Int { covers(a, day) == covers(b, day) }

  claim a == b

  prove every span in a { b.has(span) } by { span_is_shared(a, b, span) }
  prove every span in b { a.has(span) } by { span_is_shared(b, a, span) }
}

proof fn span_is_shared(a: [Span], b: [Span], span: Span) {
  require is_joined(a), is_joined(b), a.has(span)
  require every day: Int { covers(a, day) == covers(b, day) }

  claim b.has(span)

  if b.first_where(each => each.has(span.from)) is some(other) {
    has_no_neighbor(a, span)
    has_no_neighbor(b, other)
  }
}

pub proof fn has_no_neighbor(spans: [Span], span: Span) {
  require is_joined(spans), spans.has(span)

  claim not covers(spans, span.from - 1) and not covers(spans, span.through + 1)
}
