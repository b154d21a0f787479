// The accounts of water and earth, to the last milliliter.
import ../play/report { Account, Entry }

pub view Books(accounts: List<Account>) {
  <details class="panel books">
    <summary>"Accounts, in liters"</summary>
    for account in accounts {
      <h2>{account.title}</h2>
      <dl>
        for entry in account.sources { <Line entry={entry} class="source"/> }
        for entry in account.uses { <Line entry={entry}/> }
        <Line
          entry={Entry { label: "Unaccounted for", milliliters: account.missing() }}
          class="balance"
        />
      </dl>
    }
  </details>
}

view Line(entry: Entry, ...div) {
  <div ...><dt>{entry.label}</dt><dd>{liters(entry.milliliters)}</dd></div>
}

fn liters(milliliters: Int) -> Text {
  (sign, amount) = (if milliliters < 0 { "-" } else { "" }, milliliters.abs())
  "{sign}{(amount / 1000).with_commas()}.{(amount % 1000).zero_pad(3)}"
}

expect liters(1_234_005) == "1,234.005" and liters(-20) == "-0.020"
