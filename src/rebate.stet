// Holds a year's volume against each term of an agreement, and adds up what was earned.
import ./agreement { Agreement }
import ./growth { Comparison, GrowthResult }
import ./mix { MixResult }
import ./money { Amount, Percent, Rate, is_nearest_cent }
import ./refusal { Refusal }
import ./step_figures { StepFigures }
import ./threshold { Threshold }
import ./tiers

pub data Rebate {
  tiers: List<TierResult>,
  growth_targets: List<GrowthResult>,
  mix: List<MixResult>,
  for_volume: Amount,
  for_growth: Amount,
  for_mix: Amount,
  forfeited: Amount,  // All three of those, if a required mix was missed.
  earned: Amount,
}

pub data TierResult { rate: Rate, threshold: Threshold }

// Every threshold of the agreement is reported with its own terms, and is met just when the
// volumes really reach it.
pub spec fn is_judged_exactly(
  rebate: Rebate,
  agreement: Agreement,
  cents: Int,
  comparison: Comparison,
) -> Bool {
  rebate.tiers.size == agreement.tiers.size
    and rebate.growth_targets.size == agreement.growth_targets.size
    and rebate.mix.size == agreement.mix.size
    and (every at, tier in rebate.tiers {
      tier.threshold.actual.units == cents
        and tier.threshold.needed == agreement.tiers[at].from
        and tier.rate == agreement.tiers[at].rate
    })
    and (every at, target in rebate.growth_targets {
      growth.is_exact(
        target,
        agreement.growth_targets[at].growth,
        comparison.base().units + comparison.cents_risen(),
        comparison.base().units,
      )
        and target.growth == agreement.growth_targets[at].growth
        and target.rate == agreement.growth_targets[at].rate
    })
    and (every at, condition in rebate.mix {
      mix.is_exact(condition.threshold, agreement.mix[at].share, cents)
        and condition.categories == agreement.mix[at].categories
        and condition.share == agreement.mix[at].share
        and condition.bonus == agreement.mix[at].bonus
    })
}

// Each part of the rebate is what its terms pay, and all three are earned unless a mix that has no
// bonus was missed.
pub spec fn is_earned_exactly(
  rebate: Rebate,
  agreement: Agreement,
  cents: Int,
  comparison: Comparison,
) -> Bool {
  for_volume = tiers.exact_due(agreement.tiers, agreement.tier_basis, cents)
  total = rebate.for_volume.units + rebate.for_growth.units + rebate.for_mix.units
  is_forfeited = any each in rebate.mix { each.bonus is none and not each.threshold.is_met }
  is_nearest_cent(rebate.for_volume.units, for_volume)
    and growth.is_due(
      rebate.for_growth,
      rebate.growth_targets,
      agreement.growth_basis,
      cents,
      comparison.cents_risen(),
    )
    and rebate.for_mix.units == mix.cents_due(rebate.mix, cents)
    and rebate.forfeited.units == (if is_forfeited { total } else { 0 })
    and rebate.earned.units == total - rebate.forfeited.units
}

pub fn assess(agreement: Agreement, figures: StepFigures) -> Rebate {
  proved require figures.mix.size == agreement.mix.size
  proved require figures.like_for_like.volume <= figures.volume
  claim if succeeds {
    is_judged_exactly(result, agreement, figures.volume.units, figures.comparison())
  }

  claim if succeeds {
    is_earned_exactly(result, agreement, figures.volume.units, figures.comparison())
  }

  claim if succeeds {
    every at, each in result.mix { figures.mix.get(at) == each.threshold.actual }
  }

  claim if succeeds {
    result.earned == result.for_volume + result.for_growth + result.for_mix - result.forfeited
  }

  claim if succeeds {
    if result.mix.any(each => each.forfeits_rebate()) {
      result.earned == 0
    } else {
      result.forfeited == 0
    }
  }

  claim if fails Refusal(refusal) { refusal == agreement.too_large() }

  volume: Amount = figures.volume
  comparison = figures.comparison()
  tier_results = agreement.tiers.map(tier => {
    TierResult { rate: tier.rate, threshold: Threshold(volume, needed: tier.from) }
  })

  growth_results = agreement.growth_targets.map(target => {
    growth.judge(target, comparison.actual(), comparison.base()) else fail agreement.too_large()
  })

  mix_results = List.filled_by(agreement.mix.size, at => {
    mix.judge(agreement.mix[at], figures.mix[at], volume)
  })

  for_volume = tiers.rebate(agreement.tiers, agreement.tier_basis, volume)
  for_growth = growth.rebate(growth_results, agreement.growth_basis, volume, comparison.rise())
  for_mix = mix.rebate(mix_results, volume) else fail agreement.too_large()
  total = for_volume.checked_add(for_growth)?.checked_add(for_mix) else fail agreement.too_large()
  forfeited: Amount = if mix_results.any(each => each.forfeits_rebate()) { total } else { 0 }
  Rebate {
    tiers: tier_results,
    growth_targets: growth_results,
    mix: mix_results,
    for_volume,
    for_growth,
    for_mix,
    forfeited,
    earned: total - forfeited,
  }
}

// There's no growth to show if the base is zero.
pub fn growth_shown(agreement: Agreement, comparison: Comparison) -> Percent? {
  claim if succeeds { (result is none) == (comparison.base() == 0) }
  claim if succeeds and result is some(shown) {
    base = comparison.base().units
    growth.is_shown_exactly(shown, base + comparison.cents_risen(), base)
  }

  claim if succeeds and comparison.cents_risen() == 0 { (result else 0) == 0 }
  claim if fails Refusal(refusal) { refusal == agreement.too_large() }

  if comparison.base() == 0 { return none }
  growth.percent_risen(comparison.actual(), comparison.base()) else fail agreement.too_large()
}

// The rules leave no choice, so the same figures always earn the same.
pub proof fn same_figures_earn_the_same(
  a: Rebate,
  b: Rebate,
  agreement: Agreement,
  cents: Int,
  comparison: Comparison,
) {
  require is_judged_exactly(a, agreement, cents, comparison),
    is_earned_exactly(a, agreement, cents, comparison)
  require is_judged_exactly(b, agreement, cents, comparison),
    is_earned_exactly(b, agreement, cents, comparison)
  require every at, each in a.mix { each.threshold.actual == b.mix[at].threshold.actual }
  claim a.earned == b.earned
}
