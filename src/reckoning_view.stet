// What a reckoning looks like in a response.
import json { Json }
import ./history { History }
import ./reckoning { Help, Share }
import ./story

pub data ReckoningView is Json { year: Int, who_paid: List<Text>, villages: List<BalanceView> }

pub data BalanceView {
  name: Text,
  story: Text,
  raised_by: List<Share>,
  lowered_by: List<Share>,
  helped_by: List<Help>,
  harvest_given_up: Int,
  lost: Int,
  lost_with_no_lasting_works: Int,
}

pub fn of(past: History) -> ReckoningView {
  claim result.villages.size == reckoning.make(past).size
  claim every at, balance in reckoning.make(past) {
    result.villages[at].name == balance.name
      and result.villages[at].raised_by == balance.raised_by
      and result.villages[at].lowered_by == balance.lowered_by
      and result.villages[at].lost == balance.lost
      and result.villages[at].lost_with_no_lasting_works == balance.lost_with_no_lasting_works
  }

  balances = reckoning.make(past)
  builders = balances.filter(balance => balance.has_lasting_works)
  ReckoningView {
    year: past.years.size,
    who_paid: builders.map(builder => story.who_paid_in_reckoning(balances, builder.name)),
    villages: balances.map(balance => BalanceView {
      name: balance.name,
      story: story.village_in_reckoning(balances, balance),
      raised_by: balance.raised_by,
      lowered_by: balance.lowered_by,
      helped_by: balance.helped_by,
      harvest_given_up: balance.harvest_given_up,
      lost: balance.lost,
      lost_with_no_lasting_works: balance.lost_with_no_lasting_works,
    }),
  }
}
