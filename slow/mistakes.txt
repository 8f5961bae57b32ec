The first cage by the doors is drawn on the back wall
ui/plan.stet: test site/src/ui/stray_plan.tests
- bay >= bays_in_row
+ bay > bays_in_row

An arc starts where its cage first stood
arcs.stet: test site/src/arcs.tests
- floor.bay(it.pair.first)
+ Floor().bay(it.pair.first)

A checked cage has no tick on the plan
ui/stray_plan.stet: test site/src/ui/closing.tests
- if @stage != :open {
+ if @stage == :closed {

A checked cage counts as closed
summary.stet: test site/src/ui/closing.tests
- it.stage == :closed
+ it.stage != :open

The floor shows the strays of six pages
summary.stet: test site/src/ui/floor_page.tests
- min(pages.size, 5)
+ min(pages.size, 6)

An earlier page offers suggestions
ui/closing.stet: test site/src/ui/findings.tests
- is_latest={@shown == 0}
+ is_latest={true}

A page is filed with no cage figures
book.stet: prove
- @past.insert(0, page)
+ @past.insert(0, Summary.of(page.date, page.floor, Journal().tally))

A page is filed with tomorrow's floor
book.stet: prove
- @past.insert(0, page)
+ @past.insert(0, Summary.of(page.date, @next_floor, @journal().tally))

Turning the page tears out an earlier one too soon
book.stet: prove
- @past.truncate(pages_kept - 1)
+ @past.truncate(pages_kept - 2)

Turning the page blanks the earlier pages' figures
book.stet: prove
- @past.insert(0, page)
+ @past = [page] + @past.map(it => Summary.of(it.date, it.floor, Journal().tally))

An entry moves the day to tomorrow's floor
book.stet: prove
- floor: @floor(), journal }
+ floor: @next_floor, journal }

A new day begins on yesterday's floor, whatever was marked done
book.stet: prove
- { @today?.floor else @next_floor }
+ { @today?.floor else @past.first()?.floor else @next_floor }

Undo turns the page without asking
desk.stet: check
- made_on = it.floor()
+ made_on = it.floor(); _ = it.turn_page(it.pages()[0])

Count more opens every cage
tally.stet: prove
- :reopened(route) => @stages[route] = :open
+ :reopened(_) => @stages = Map()

Count more leaves its cage checked
tally.stet: prove
- :reopened(route) => @stages[route] = :open
+ :reopened(route) => @stages[route] = :checked

A drop-off unchecks the cage that the stray was found in
tally.stet: prove
- @parcels[parcel] = :delivered(stray)
+ @parcels[parcel] = :delivered(stray); @stages[stray.found_in] = :open

A stray unchecks a cage that's checked and not closed
tally.stet: prove
- { @stages[route] = :checked }
+ { @stages[route] = :checked } else { @stages[route] = :open }

A long day won't load
journal.stet: prove
- if not journal.write(entry) { return none }
+ if entries.size > 5000 or not journal.write(entry) { return none }

The big button drops off another cage's parcel
round.stet: prove
- find_where(it => it.is_bound_for(route))
+ find_where(it => it is :carried(_))

Codes of four characters are never one apart
codes.stet: prove
- differences.size == 1 and a.size > 2
+ differences.size == 1 and a.size == 3

A new code is suggested for the wrong cage of the pair
remedy.stet: prove
- :rewrite(pair.first, code)
+ :rewrite(pair.second, code)

The page keeps no copy for use offline
app.stet: test site/src/app.tests
- site.Config { offline: site.Offline {} }
+ site.Config {}

Sending a stray on enters it again
tally.stet: prove
- @parcels[parcel] = :carried(Stray { ..stray, belongs_in: to })
+ @parcels.push(:carried(Stray { ..stray, belongs_in: to }))

A stray that's sent on is blamed on the cage that it was dropped in
tally.stet: prove
- Stray { ..stray, belongs_in: to }
+ Stray { found_in: stray.belongs_in, belongs_in: to }

Sending on leaves closed the cage that the parcel was taken out of
tally.stet: prove
- { @unclose(taken_from) }
+ { if taken_from == to { @unclose(taken_from) } }

A new day begins on the planned floor, though its jobs are waiting
book.stet: prove
- { @today?.floor else @next_floor }
+ { @today?.floor else @planned_floor() }

Turning the page forgets the jobs
book.stet: prove
- @past.insert(0, page)
+ @past.insert(0, page); @planned = none

Changing cage marks the jobs done
desk.stet: check
- change(it => it.walk_to(route))
+ change(it => { _ = it.mark_jobs_done(); it.walk_to(route) })

A route that's taken away gives its number to the next
book.stet: prove
- planned.take_away(route)
+ planned.take_away(route); if route is :added(number) { @routes_added = number }

A new cage takes entries on a day that began without it
book.stet: prove
- if not entry.is_on(@floor())
+ if not entry.is_on(@floor()) and not entry.is_on(@next_floor)

She's left at a cage that has gone
book.stet: prove
- floor.has(@cage_in_hand) and not
+ not

Two places may differ only by case
floor.stet: prove
- places.key(standing.place) == places.key(cage.place)
+ standing.place == cage.place

A page that one route wasn't on counts 0
summary.stet: prove
- if not pair.is_on(@floor)
+ if not @floor.has(pair.first)

An undone entry is named by a floor that may not have its cage
desk.stet: test site/src/ui/walk.tests
- made_on = it.floor()
+ made_on = it.planned_floor()

Starting again wipes the strays that were dropped off
tally.stet: prove
- if it == :sorted(route) { Parcel.wiped }
+ if it.cage() == route { Parcel.wiped }

Starting again wipes every cage
tally.stet: prove
- if it == :sorted(route) { Parcel.wiped }
+ if it is :sorted(_) { Parcel.wiped }

A cage that holds nothing can be started again
tally.stet: prove
- @in_cage(route) > 0
+ @in_cage(route) >= 0

Start again wipes the first cage, and not the one in hand
ui/start_again.stet: test site/src/ui/counter.tests
- :started_again(route)
+ :started_again(if route == desk.route_in_hand { :kiln_lane } else { route })

The question stays open for whichever cage another tab walks to
ui/start_again.stet: test site/src/ui/start_again.tests
- @is_allowed and route == desk.route_in_hand
+ @is_allowed

A badge sinks onto its cage's code
ui/stray_plan.css: test site/src/ui/plan.tests
- bottom: 1.25px
+ bottom: -4px

A warning takes its room from the count
ui/warnings.css: test site/src/ui/warnings.tests
- .warnings { position: absolute;
+ .warnings { position: relative;

A tag goes as soon as it's dropped off
ui/carry_pile.stet: test site/src/ui/carry_pile.tests
- if tag.is_carried { @seen_on_pile
+ if tag.is_carried and tag.parcel == 0 { @seen_on_pile

A sheet is narrower than its page
ui/sheet.css: test site/src/ui/sheet.tests
- max-width: var(--page-width)
+ max-width: 28rem

A checked cage's question lies over the big button
ui/stray_plan.stet: test site/src/ui/sheet.tests
- position={:raised}
+ position={:centered}

Keep the jobs forgets them
ui/confirm.stet: prove
- is_destructive) { return false }
+ is_destructive) and agreed is not :forget_jobs(_) { return false }

A miscount is listed before the strays that were found first
tally.stet: prove
- @found.push(parcel)
+ @found.insert(0, parcel)

A tie goes to the older route
mix_ups.stet: prove
- unranked.sorted_by(mix_up => -mix_up.strays)
+ unranked.sorted_by(mix_up => (-mix_up.strays, mix_up.pair.first.number()))

A yes covers jobs that another tab has changed since
desk.stet: test site/src/ui/discard_jobs.tests
- jobs != it.jobs()
+ jobs.size > it.jobs().size

A sheet whose subject went comes back by itself
ui/sheet.stet: test site/src/ui/start_again.tests
- run while not applies
+ run while not applies and applies
