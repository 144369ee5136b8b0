// A sheet that explains the picture, and shows where every atom is.
import fields { Fields }
import extra/data_table
import widgets/dialog
import widgets/shortcuts
import ./keys
import ./melt { Amounts, Melt }

pub data Account { place: Text, silver: Text, copper: Text }
pub Account is Fields

// The liquid's atoms are counted afresh, cell by cell.
pub fn accounts_of(melt: Melt) -> List<Account> {
  [
    account("In the liquid", melt.in_liquid()),
    account("In silver stripes", melt.in_solid(:silver)),
    account("In copper stripes", melt.in_solid(:copper)),
    account("Poured in all", melt.poured),
  ]
}

fn account(place: Str, amounts: Amounts) -> Account {
  Account { place, silver: amounts.silver.with_commas(), copper: amounts.copper.with_commas() }
}

pub view About(accounts: List<Account>, on.close) {
  <dialog.Sheet side={:left} class="about" aria-label="How it works" on.close={on.close()}>
    <header>
      <h2>"How it works"</h2>
      <button class="small" on.click={on.close()}>"Close"</button>
    </header>
    <p>
      "A melt of silver and copper freezes into two solids at once. A silver stripe rejects "
      "copper, which glows gold ahead of it, and a copper stripe rejects silver, which glows "
      "blue. Each feeds on what drifts over from its neighbors."
    </p>
    <p>
      "Pull faster, and there's no time for that to reach the middle of a wide stripe. It starves, "
      "sags and forks. Pull slower, and the narrow ones are squeezed out. Stripes grow at right "
      "angles to the front, so a bulge spreads them and a hollow crowds them."
    </p>
    <p>
      "Mix is how much of the melt is copper, and by the lever rule, the richer it is, the more of "
      "the solid is copper stripe. A copper stripe is seven eighths copper and a silver one an "
      "eighth, so at 55% the copper share settles at (55 − 12.5) ÷ (87.5 − 12.5), or about 57%."
    </p>
    <h3>"An experiment"</h3>
    <p>
      "Set Speed, and wait until the stripes settle. Setting Speed sends the student home, so it "
      "stays as you left it until you call her back with her button."
    </p>
    <p>
      "Then press Measure, and click or tap behind the front to lay a test line from wall to wall, "
      "or drag one of your own. A pair of stripes has two edges, so the spacing is twice the line's "
      "length, divided by the edges that it crosses. The speed is the mean of what the strip "
      "recorded there as it froze."
    </p>
    <p>
      "Do that at several speeds. Theory says that spacing² × speed stays the same, so on logarithmic "
      "axes the points should fall along a slope of −0.50."
    </p>
    <p>
      "Lay each line at right angles to the stripes. A slanting line crosses fewer edges, so it reads "
      "too wide: twice too wide, at 30° to the stripes."
    </p>
    <p>
      "To go back along the strip while measuring, drag on the map, or drag the strip with two "
      "fingers, the right button or Shift."
    </p>
    <h3>"Where the atoms are"</h3>
    <Ledger accounts={accounts}/>
    <h3 class="wide-only">"Keys"</h3>
    <shortcuts.Sheet class="shortcuts wide-only" commands={keys.commands}/>
    <h3 class="wide-only">"Keys while measuring"</h3>
    <shortcuts.Sheet class="shortcuts wide-only" commands={keys.measuring_commands}/>
  </dialog.Sheet>
}

view Ledger(accounts: List<Account>) {
  live columns = [
    data_table.column("place", "Atoms", sortable: false),
    data_table.column("silver", "Silver", sortable: false, numeric: true),
    data_table.column("copper", "Copper", sortable: false, numeric: true),
  ]
  live table = data_table.table(accounts, row => row.place, @columns)

  <data_table.Table class="ledger" table={@table} label="Where the atoms are" cards={false}/>
}
