// What really happened, which only invented data can tell. The verdicts never use it.
import ../rules/calendar { Quarter, month_count }
import ../rules/places { District }
import ../rules/trends { Change, change_between }
import ../sidama { Woreda }
import ./stories { Story }
import ./world { World }

pub fn true_visits(invented: World, place: District?) -> List<Int> {
  var by_month = List.filled(month_count, 0)
  for fact in invented.facts {
    if is_within(fact.facility.district, place) { by_month[fact.month] += fact.visits }
  }

  by_month
}

pub fn true_change(invented: World, place: District?, quarter: Quarter) -> Change? {
  visits = true_visits(invented, place)
  before = quarter.months_a_year_before().sum(month => visits[month])
  change_between(before, quarter.months().sum(month => visits[month]))
}

pub fn districts_with(invented: World, story: Story, place: District?) -> List<District> {
  told = Woreda.all.filter(woreda => invented.stories[Int(woreda)] == story)
  told.map(woreda => woreda.district()).filter(district => is_within(district, place))
}

fn is_within(district: District, place: District?) -> Bool { place is none or place == district }
