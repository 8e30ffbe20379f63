// A tiny game that crafts, gives hints, and checks its add-ons for conflicts and dead recipes.

import crafting { Book, Cell, Class, Classes, Grid, Ingredient, Item, Recipe }

type Thing = oak | birch | coal | iron | stick | axe | torch | shovel | campfire | paddle
type Family = wood | fuel

// The package knows items and classes by number, and here those are the positions of their cases.
fn Thing.item(self) -> Item { Item(u32(Int(self))) }
fn Family.class(self) -> Class { Class(u32(Int(self))) }

fn name_of(item: Item) -> Str { Thing.all[Int(item)].name }

fn recipes() -> List<Recipe> {
  oak = Ingredient.item(Thing.oak.item())
  stick = Ingredient.item(Thing.stick.item())
  wood = Ingredient.class(Family.wood.class())
  fuel = Ingredient.class(Family.fuel.class())
  [
    Recipe {
      product: Thing.axe.item(),
      pattern: :shaped([[wood, wood], [wood, stick], [none, stick]]),
    },
    Recipe { product: Thing.torch.item(), pattern: :shapeless([fuel, stick]) },
    Recipe { product: Thing.shovel.item(), pattern: :shaped([[wood], [stick]]), priority: 1 },
    Recipe { product: Thing.campfire.item(), pattern: :shapeless([wood, fuel, stick]) },
    Recipe { product: Thing.paddle.item(), pattern: :shaped([[oak], [stick]]) },
  ]
}

fn main() {
  var classes = Classes.new()
  classes.add(Family.wood.class(), [Thing.oak.item(), Thing.birch.item()])
  classes.add(Family.fuel.class(), [Thing.coal.item(), Thing.birch.item()])
  declared = recipes()
  book = Book.new(declared, classes)

  inspect(book, [[none, :oak, :birch], [none, :stick, :oak], [none, :stick, none]])
  inspect(book, [[:oak, none], [:stick, none]])
  inspect(book, [[:stick, :iron], [none, :coal]])

  for conflict in book.conflicts() {
    winner = name_of(declared[conflict.winner].product)
    loser = name_of(declared[conflict.loser].product)
    draw(conflict.grid)
    Console.print("Conflict: {winner} beats {loser} on this grid.")
  }

  show_audit(book, declared, 2, 2)
}

fn show_audit(book: Book, declared: [Recipe], width: Size, height: Size) {
  Console.print("\nAudit for a grid of {width} by {height}:")
  audit = book.audit(width, height)
  for position, verdict in audit.verdicts {
    name = name_of(declared[position].product)
    match verdict {
      :missing_class(class) =>
        Console.print("{name} needs {describe(:class(class))}, and there's none.")
      :too_large => Console.print("{name} is too large.")
      :craftable(example) => {
        Console.print("{name} is craftable, like this:")
        draw(example)
      }
      :taken(takers) => {
        names = takers.recipes.map(taker => name_of(declared[taker].product)).join(" and ")
        Console.print(
          "{name} is taken by {names}{if takers.is_harmless { ", harmlessly" } else { "" }}."
        )
      }
      :undecided => Console.print("{name} is undecided.")
    }
  }

  Console.print("Nobody can craft: {audit.lost_products.map(item => name_of(item)).join(", ")}.")
}

fn inspect(book: Book, rows: [List<Thing?>]) {
  grid = Grid.of_rows(rows.map(row => row.map(thing => thing?.item())))
  draw(grid)
  made = book.craft(grid).map(found => name_of(found.product))
  Console.print("This makes: {made else "nothing"}.")
  for hint in book.hints(grid, limit: 5) {
    advice = match hint.change {
      :add(ingredient) => "add {describe(ingredient)}"
      :replace(ingredient) => "swap in {describe(ingredient)}"
      :remove => "remove the item"
    }

    Console.print("For {name_of(hint.product)}, {advice} at ({hint.cell.x}, {hint.cell.y}).")
  }

  Console.print("")
}

fn describe(ingredient: Ingredient) -> Text {
  match ingredient {
    :item(item) => name_of(item)
    :class(class) => "any {Family.all[Int(class)].name}"
  }
}

fn draw(grid: Grid) {
  for y in 0..grid.height {
    var line = ""
    for x in 0..grid.width {
      name = grid.get(Cell { x, y }).map(item => name_of(item)) else ""
      line.add("[{name.pad_end(5)}]")
    }

    Console.print(line)
  }
}
