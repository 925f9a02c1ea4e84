// The notebook's pages on a sealed jar.
import widgets/tabs
import ../keeper
import ../rules/kind { Kind }
import ../rules/ledger { Holding, carbon_ledger, water_ledger }
import ../rules/world { room_air }
import ./damp_map { DampMap }

table Topic | label: Str {
  life      | "Life"
  water     | "Water"
  carbon    | "Carbon"
  diary     | "Diary"
}

const trend_width = 180
const trend_height = 32

var topic = Topic.life

pub view Readings() {
  <div>
    <tabs.Tabs
      id="readings"
      aria-label="Readings"
      items={Topic.all}
      selected={@topic}
      on.select={@topic = value}
    >
      view label(choice) { {choice.label} }
    </tabs.Tabs>
    <tabs.Panel id="readings" class="reading">
      match @topic {
        :life => <Life/>
        :water => {
          <DampMap/>
          <Ledger substance="water" holdings={water_ledger(keeper.jar.world)}/>
        }
        :carbon => {
          <Ledger substance="carbon" holdings={carbon_ledger(keeper.jar.world)}/>
          <p class="hint">
            "By day, plants take carbon from the air and leave oxygen. "
            "Their leaves fall, and are eaten or rot into soil. "
            "Animals and soil use up the oxygen as they breathe that carbon back out."
          </p>
        }
        :diary => <Entries/>
      }
    </tabs.Panel>
  </div>
}

view Life() {
  live freshness = keeper.jar.world.air.oxygen * 100 / room_air.oxygen

  <ul class="census">
    for kind in Kind.all {
      <li class="swatch-{kind.name}">
        <span class="swatch"></span>
        <span class="name">{kind.label}</span>
        <b>"{keeper.census.count(kind)}"</b>
        <Trend kind={kind}/>
      </li>
    }
    <li class="swatch-air">
      <span class="swatch"></span>
      <span class="name">"Oxygen"</span>
      <b>"{@freshness}%"</b>
      <div class="bar"><span style.width="{min(@freshness, 100)}%"></span></div>
    </li>
  </ul>
  <p class="hint">
    "The lines go back up to six months. Fresh air has 100% oxygen, and snails suffocate below about 60%."
  </p>
}

view Trend(kind: Kind) {
  live counts = keeper.diary.counts.map(census => census.count(kind)) + [keeper.census.count(kind)]
  live peak = @counts.max() else 0
  live line = trend_line(@counts, max(@peak, 1))

  <svg
    viewBox="0 0 {trend_width} {trend_height}"
    preserveAspectRatio="none"
    role="img"
    aria-label="{kind.label} peaked at {@peak}"
  >
    <polygon points="0,{trend_height} {@line} {trend_width},{trend_height}"/>
    <polyline points={@line}/>
  </svg>
}

fn trend_line(counts: [Int], top: Int) -> Text {
  steps = max(counts.size - 1, 1)
  List
    .filled_by(
      counts.size,
      i => "{i * trend_width / steps},{trend_height - counts[i] * trend_height / top}",
    )
    .join(" ")
}

// The total is added up from the rows each time, so that anyone can watch it hold still.
view Ledger(substance: Str, holdings: List<Holding>) {
  live total = holdings.sum(holding => holding.units)

  <p class="total"><b>{@total.with_commas()}</b>" units of {substance}, as when the lid went on"</p>
  <div class="bar">
    for holding in holdings {
      <span class="swatch-{holding.store.name}" style.flex-grow={holding.units}></span>
    }
  </div>
  <ul class="ledger">
    for holding in holdings {
      <li class="swatch-{holding.store.name}">
        <span class="swatch"></span>
        <span class="name">{holding.store.label}</span>
        <b>{holding.units.with_commas()}</b>
      </li>
    }
  </ul>
}

view Entries() {
  <ul class="diary">
    for i, entry in keeper.diary.entries.reversed() key i {
      <li>
        <span class="hint">"Day {entry.day.with_commas()}"</span>
        <span
          class.loss={entry.event is :died_out(_)}
          class.milestone={entry.event is :milestone(_)}
        >
          {entry.in_words()}
        </span>
      </li>
    }
  </ul>
}
