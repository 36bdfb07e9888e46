// Totals the plans' items.
import ./planner { Outlook }
import ./remedies { Remedy }

// How many of one remedy to bring, and how many of those the county doesn't own.
pub data Supply { name: Text, count: Int, short: Int }

// Has an entry for each remedy, even one that's not used.
pub fn total(outlooks: [Outlook], remedies: [Remedy]) -> List<Supply> {
  claim result.size == remedies.size and every at, supply in result {
    supply.name == remedies[at].name
      and supply.count == outlooks.sum(outlook => times_used(supply.name, outlook))
  }

  // With what's ordered, there's enough of everything, and nothing is ordered that isn't needed.
  claim every at, supply in result {
    stock = remedies[at].stock else supply.count
    supply.short >= 0
      and stock + supply.short >= supply.count
      and (supply.short == 0 or stock + supply.short == supply.count)
  }

  remedies.map(remedy => {
    count = outlooks.sum(outlook => match outlook {
      :opens(planned) => planned.plan.items.count(item => item.remedy == remedy.name)
      :no_plan => 0
    })

    short = if remedy.stock is some(stock) and count > stock { count - stock } else { 0 }
    Supply { name: remedy.name, count, short }
  })
}

spec fn times_used(name: Str, outlook: Outlook) -> Int {
  :opens(planned) = outlook else return 0
  planned.plan.items.count(item => item.remedy == name)
}
