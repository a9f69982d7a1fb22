// Each round's widest difference of each field and kind, by which a clean day is judged without
// reading its patterns. A batch gathers its own, and saves them together at its end.
import ./difference { Difference }
import ./keys { FeatureKey, PatternKey, round_of, RoundKey }
import ./pattern { Feature, Pattern }
import ./state { State }
import ./valid { is_by_key, is_saved, is_within }

pub type Widest { by_feature: Map<Feature, Difference> = Map() }
  claim every feature, found in @by_feature {
    found.field == feature.field and found.kind == feature.kind
  }

pub fn Widest.new() -> Widest { Widest {} }

pub spec fn Widest.covers(self, found: Difference) -> Bool {
  is_within(found, @by_feature.get(Feature { field: found.field, kind: found.kind }))
}

pub spec fn Widest.covers_all_of(self, earlier: Widest) -> Bool {
  every found: Difference {
    if earlier.covers(found) { @covers(found) }
  }
}

pub fn Widest.add_all(edit self, differences: [Difference]) {
  claim @covers_all_of(old self) and every found in differences { @covers(found) }

  for found in differences { @add(found) }
}

fn Widest.add(edit self, found: Difference) {
  claim @covers_all_of(old self) and @covers(found)

  edit known = @by_feature.get_or_insert(Feature { field: found.field, kind: found.kind }, found)
  if found.gap.units > known.gap.units { known.gap = found.gap }
}

pub fn Widest.save(self, edit state: State, round: RoundKey) {
  claim identical(state, State { ..old state, widest: state.widest })
  claim if is_by_key((old state).widest.contents()) {
    only_widens((old state).widest.contents(), state.widest.contents())
      and every found: Difference {
        if @covers(found) { is_saved(state.widest.contents(), round, found) }
      }
  }

  for _, found in @by_feature {
    invariant identical(state, State { ..old state, widest: state.widest })
    invariant if is_by_key((old state).widest.contents()) {
      only_widens((old state).widest.contents(), state.widest.contents())
        and every feature, done in @by_feature {
          _rest.has(feature) or is_saved(state.widest.contents(), round, done)
        }
    }

    feature_key = keys.for_feature(round, found)
    saved = state.widest.get(feature_key)
    if saved is some(known) and known.gap.units >= found.gap.units { continue }
    state.widest.put(feature_key, found)
  }
}

pub spec fn only_widens(
  was: SpecMap<FeatureKey, Difference>,
  now: SpecMap<FeatureKey, Difference>,
) -> Bool {
  is_by_key(now) and every feature_key: FeatureKey {
    if was.get(feature_key) is some(found) { is_within(found, now.get(feature_key)) }
  }
}

// Each pattern was there already, or else it's of this round, and its differences are covered.
pub spec fn Widest.covers_new(
  self,
  was: SpecMap<PatternKey, Pattern>,
  now: SpecMap<PatternKey, Pattern>,
  round: RoundKey,
) -> Bool {
  every pattern_key: PatternKey {
    if now.get(pattern_key) is some(pattern) {
      (was.get(pattern_key) is some(earlier) and earlier.differences == pattern.differences)
        or (round_of(pattern_key) == round
          and every found in pattern.differences { @covers(found) })
    }
  }
}

pub proof fn stays_covered(was: State, now: State, round: RoundKey, batch: Widest) {
  require valid.widest_covers(was.widest.contents(), was.patterns.contents())
  require batch.covers_new(was.patterns.contents(), now.patterns.contents(), round)
  require only_widens(was.widest.contents(), now.widest.contents())
  require every found: Difference {
    if batch.covers(found) { is_saved(now.widest.contents(), round, found) }
  }

  claim valid.widest_covers(now.widest.contents(), now.patterns.contents())
}
