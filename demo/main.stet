// Lays out two products side by side, as a leaflet editor would.
//
// Every character is one unit wide here. An editor would ask its font for the widths instead.

import linesteps { Fit, Language, Product, Split, Steps, Word }

const row_width = 48

fn main() {
  cheese = Product {
    german: steps_of("Ap|pen|zel|ler Berg|kä|se, sechs Mo|na|te im Na|tur|kel|ler ge|reift, 250~g"),
    french: steps_of(
      "Fro|mage de mon|tagne d'Ap|pen|zell, af|fi|né six mois en cave na|tu|relle, 250~g"
    ),
    italian: steps_of(
      "For|mag|gio di mon|ta|gna del|l'Ap|pen|zel|lo, sta|gio|na|to sei me|si in grot|ta, 250~g"
    ),
  }

  chocolate = Product {
    german: steps_of("Milch|scho|ko|la|de mit gan|zen Ha|sel|nüs|sen\nCHF~2.95"),
    french: steps_of("Cho|co|lat au lait aux noi|settes en|tières\nCHF~2.95"),
    italian: steps_of("Cioc|co|la|to al lat|te con noc|cio|le\nCHF~2.95"),
  }

  Console.print("The cheese's steps, as width:lines")
  for language in Language.all {
    steps = cheese.steps(language)
    listed = steps.list().map(step => "{step.width}:{step.lines}").join(" ")
    Console.print("  {language.title.pad_end(7)} {steps.bytes.size} bytes  {listed}")
  }

  Console.print("\nThe narrowest box for the cheese")
  for height in 2..=5 {
    limit = cheese.narrowest_box(height)
    Console.print("  {height} lines: {limit.size} wide, set by {limit.language.title}")
  }

  Console.print("\nDragging the divider in a row that's {row_width} wide and 4 lines high")
  for divider in 4..row_width by 8 {
    left = describe(cheese.fit(divider, 4))
    right = describe(chocolate.fit(row_width - divider, 4))
    Console.print("  at {"{divider}".pad_start(2)}  {left.pad_end(36)} | {right}")
  }

  split = Split.best([cheese, chocolate], row_width)
  Console.print("\nThe best split is {split.height} lines high")
  for i, name in ["cheese", "chocolate"] {
    share = split.shares[i]
    Console.print(
      "  {name}: {share.width} wide, {share.tallest.size} lines in {share.tallest.language.title}"
    )
  }
}

fn describe(fit: Fit) -> Text {
  match fit {
    :fits(limit) => "fits, {limit.size} lines in {limit.language.title}"
    :too_low(limit) => "too low, {limit.size} lines in {limit.language.title}"
    :too_narrow(limit) => "too narrow, {limit.language.title} needs {limit.size}"
  }
}

// Measures a text in which | marks a place for a hyphen, and ~ is a space that doesn't break.
fn steps_of(text: Str) -> Steps {
  var words = List<Word>(), width = u32(0)
  for character in text.chars {
    after: linesteps.Break = match character {
      ' ' => :space(1)
      '|' => :hyphen(1)
      '~' => :no_break(1)
      '\n' => :newline
      else => {
        width += 1
        continue
      }
    }

    words.push(Word { width, after })
    width = 0
  }

  words.push(Word { width, after: :newline })
  Steps.of(words)
}
