// The markets, in the order that they're played. chart.stet explains the letters.
import ./chart
import ./market { Market }
import ./scores { Target }

// `par` is the fewest moves that escape. Saved scores and games go by `name`, so renaming a level
// loses them. A kept game is played again on the chart, so changing that can spoil one.
pub data Level { name: Text, note: Text, par: Int, chart: Text, hooks: Text = "" }

pub fn Level.start(self) -> Market {
  chart.read(@chart, hooks: @hooks) catch _ { panic("a level's chart can't be read") }
}

pub fn Level.target(self) -> Target { Target { name: @name, par: @par } }

pub data Chapter { name: Text, levels: List<Level> }

pub const chapters: List<Chapter> = [
  Chapter { name: "Shellfish Row", levels: shellfish_row },
  Chapter { name: "The Hook Stalls", levels: hook_stalls },
  Chapter { name: "Hose Alley", levels: hose_alley },
  Chapter { name: "Sardine Quay", levels: sardine_quay },
]

pub const all: List<Level> = chapters.flat_map(chapter => chapter.levels)

const shellfish_row: List<Level> = [
  Level {
    name: "Out of the Basket",
    note: "Get to the harbor steps. You only walk sideways, so scuttle over to the barrel, and twist round it to turn.",
    par: 3,
    chart: """
      # # # # # # # #
      # # # . . . : #
      # . . . . B : #
      # ^ : . : : . #
      # : : . . . . #
      # # # # # # = #
      """,
  },
  Level {
    name: "Roundabout",
    note: "The gulls are watching. You can dash across the sun, but every move has to end in the shade.",
    par: 7,
    chart: """
      # # # # # # # #
      # . C : : A . #
      # : : . . : v #
      # # B : : . . #
      # # . : : . . #
      # . . : : . . #
      # # # # = # # #
      """,
  },
  Level {
    name: "Table Service",
    note: "This tray is lighter than you, so it’s the tray that swings. Its shade goes with it.",
    par: 5,
    chart: """
      # # # # # # # #
      # : : . : : : #
      # v : . : : : #
      # . B . T T . #
      # # : : : . . #
      # . : : : . . #
      # # # = # # # #
      """,
  },
  Level {
    name: "Kick the Bucket",
    note: "A twist needs room for its whole sweep. Point at a twist to see what’s in its way.",
    par: 9,
    chart: """
      # # # # # # # # #
      # C . . : . . # #
      # : : : B : : . #
      # : : : . : : # #
      # . . p A < : # #
      # . . : : . . . #
      # # # = # # # # #
      """,
  },
  Level {
    name: "Morning Rush",
    note: "Clear a path first, and then put the shade where you’ll need it.",
    par: 11,
    chart: """
      # # # # # # # # #
      # . . : : : . . #
      # . . : v : . # #
      # : : B . p . # #
      # : : A . T T . #
      # . . : : : # . #
      # # # # = # # # #
      """,
  },
]

const hook_stalls: List<Level> = [
  Level {
    name: "Two Crates",
    note: "Neither crate outweighs you. Pinch one, and hook it to the other.",
    par: 4,
    chart: """
      # # # # # # # #
      # . . . . . # #
      # : . c d : . #
      # ^ : . : . . #
      # : : . . . . #
      # # # # # = # #
      """,
  },
  Level {
    name: "Let It Go",
    note: "The tray is hooked to the barrel, so together they won’t budge. Hooks come undone, too.",
    par: 6,
    hooks: "BT",
    chart: """
      # # # # # # # #
      # : : B T : : #
      # ^ : . T : : #
      # # . : T : : #
      # # . : . . . #
      # . . : . . . #
      # # = # # # # #
      """,
  },
  Level {
    name: "A Pair of Parasols",
    note: "Whatever is hooked on comes along for the ride.",
    par: 8,
    chart: """
      # # # # # # # # #
      # . < : . . . . #
      # B : : A . s z #
      # : . . : : : . #
      # : . . . . . . #
      # : . . # . . . #
      # # # # # = # # #
      """,
  },
  Level {
    name: "Sorting the Catch",
    note: "Too heavy now, and too light later.",
    par: 10,
    hooks: "Tc Td",
    chart: """
      # # # # # # # # #
      # . . : : T : . #
      # . . : : T . v #
      # . . . d T c : #
      # # # . . . . . #
      # # # . . . . . #
      # # # # # # # = #
      """,
  },
  Level {
    name: "Odds and Ends",
    note: "A heap of small things makes as good a pivot as any barrel.",
    par: 13,
    hooks: "cp cs",
    chart: """
      # # # # # # # # #
      # . . : . > : : #
      # . . : . : : : #
      # . : d . s c B #
      # . : . : : p # #
      # . . . : : . : #
      # . . . . . # # #
      # # = # # # # # #
      """,
  },
]

const hose_alley: List<Level> = [
  Level {
    name: "A Long Reach",
    note: "A stiff old hose weighs next to nothing, and ties you to whatever is at its far end.",
    par: 6,
    chart: """
      # # # # # # # #
      # . : . . . . #
      # . v . : : B #
      # . h . : : . #
      # h h . : : # #
      # : . . . . . #
      # # # # # = # #
      """,
  },
  Level {
    name: "Special Delivery",
    note: "You can walk over a hose, but it won’t hide you. A parasol on the end of one will.",
    par: 7,
    hooks: "Bh hs",
    chart: """
      # # # # # # # # #
      # : # . . : : . #
      # : # . . : v B #
      # . # . . . h h #
      # . . . . . h s #
      # : . . . . . . #
      # # # # # # = # #
      """,
  },
  Level {
    name: "Swap Shop",
    note: "Drop off one load to pick up another.",
    par: 9,
    hooks: "Bh hc",
    chart: """
      # # # # # # # # #
      # . . s . B . . #
      # . . : : h : v #
      # . : . h h # . #
      # . : . h . # . #
      # . . . c . . . #
      # # # = # # # # #
      """,
  },
  Level {
    name: "Washing Down",
    note: "A pound either way decides who swings.",
    par: 12,
    hooks: "Bh hp",
    chart: """
      # # # # # # # # #
      # . . . . : : # #
      # . . . T T . # #
      # . . : v : . . #
      # # : p h h . . #
      # # : . . h B . #
      # . : . . . . . #
      # # # # # = # # #
      """,
  },
  Level {
    name: "Beach Day",
    note: "Gather up the shade as you go.",
    par: 15,
    hooks: "Bh",
    chart: """
      # # # # # # # # # #
      # . . : : . . . . #
      # . A : : . . # . #
      # . . : : z h v : #
      # . s . h h h B . #
      # # : . . : : . . #
      # # . . . . . # # #
      # # # # = # # # # #
      """,
  },
]

const sardine_quay: List<Level> = [
  Level {
    name: "Temptation",
    note: "You eat any sardine that you cross, and gain two pounds. After that, a barrel is no pivot.",
    par: 5,
    chart: """
      # # # # # # # # #
      # : : . . . : . #
      # . A : # # B : #
      # : ^ . % . : . #
      # : . . . . . . #
      # # # # # # # = #
      """,
  },
  Level {
    name: "Second Breakfast",
    note: "A well-fed crab can throw a barrel.",
    par: 9,
    chart: """
      # # # # # # # # #
      # . : : v % # # #
      # . . A s : : . #
      # : : : . : : . #
      # . . . B : : . #
      # . . . . . . . #
      # # # # = # # # #
      """,
  },
  Level {
    name: "There and Back",
    note: "Some turns are best taken on an empty stomach.",
    par: 10,
    hooks: "Tc",
    chart: """
      # # # # # # # # #
      # # # . . . . . #
      # . . . . B < : #
      # : : % : T : : #
      # : : . : T . . #
      # . . . : T c . #
      # # # # # # = # #
      """,
  },
  Level {
    name: "Closing Time",
    note: "Fetch the far things while you still can.",
    par: 18,
    hooks: "hs",
    chart: """
      # # # # # # # # # #
      # . . . . # . : : #
      # . . . : : : % . #
      # . s . T T T : v #
      # h h . . . c : : #
      # h . . . . B : : #
      # . . . . . . . # #
      # # # # # # = # # #
      """,
  },
  Level {
    name: "The Last Tide",
    note: "Everything that you know, and the sea just beyond.",
    par: 24,
    hooks: "AT Th Bc",
    chart: """
      # # # # # # # # # #
      # . U U . . . . c #
      # . . : : T h h B #
      # . . : : T . . . #
      # ^ : % % T . . : #
      # . . : : A . # : #
      # . # . . . . # . #
      # # # # # # = # # #
      """,
  },
]
