// Why a cut keeps the right scores.

part of cuts

proof fn place_is_inside(scores: [F32], at: Int) {
  require 0 <= at < scores.size, not scores[at].is_nan()
  claim place_of(scores, at) < scores.count(score => score >= scores[at])
}

proof fn top_is_first(scores: [F32], top: F32, count: Int) {
  require is_top(scores, top), count >= 1
  claim is_top(after_top_k(scores, count), top)
    and is_cut_from(after_top_k(scores, count), scores, top)

  first = scores.find(top) else return
  prove after_top_k(scores, count)[first] == top
}

proof fn cut_keeps_top(scores: [F32], top: F32, last: F32, ties: Int) {
  require is_top(scores, top), last <= top, ties >= 1
  claim is_top(after_cut(scores, last, ties), top)
    and is_cut_from(after_cut(scores, last, ties), scores, top)

  first = scores.find(top) else return
  prove after_cut(scores, last, ties)[first] == top
}

spec fn is_last_kept(scores: [F32], last: F32, count: Int) -> Bool {
  last.is_finite()
    and scores.count(score => score > last) < count
    and (last == -F32.max_value() or scores.count(score => score > just_below(last)) >= count)
}

proof fn cut_is_top_k(scores: [F32], top: F32, last: F32, count: Int) {
  require is_top(scores, top), is_last_kept(scores, last, count)

  spec cut_scores = after_cut(scores, last, count - scores.count(score => score > last))
  claim identical(cut_scores, after_top_k(scores, count))

  prove every at in 0..scores.size {
    identical(cut_scores[at], after_top_k(scores, count)[at])
  } by {
    place_decides(scores, last, count, at)
  }
}

proof fn place_decides(scores: [F32], last: F32, count: Int, at: Int) {
  require 0 <= at < scores.size, not scores[at].is_nan(), is_last_kept(scores, last, count)
  claim if scores[at] > last { place_of(scores, at) < count }
  claim if removed < scores[at] < last { place_of(scores, at) >= count }
  claim if scores[at] == last {
    place_of(scores, at)
      == scores.count(score => score > last) + scores[..at].count(score => score == last)
  }

  place_is_inside(scores, at)
}
