// A job in which Ann has several rows, and the notice names each of her accounts.
import server/scenarios { write_file }
import ./scene { with_job }

pub const priced_notice = """
  Subject: New terms for \{\{name}}

  Dear \{\{name}},
  \{\{#rows}}
  Account \{\{account}} will cost \{\{price}}.
  \{\{/rows}}
  The Shop

  """

pub const priced_list = """
  email,name,account,price
  Ann@a.example,,1001,9.00
  bo@a.example,Bo,1002,5.00
  ann@a.example,Ann,1003,9.00
  ANN@A.example, Ann ,1001, 9.00

  """

pub const text_for_ann = """
  Dear Ann,
  Account 1001 will cost 9.00.
  Account 1003 will cost 9.00.
  The Shop

  """

pub fn with_accounts(rules: [Str] = [], story: fn()) {
  with_job("", rules, () => {
    write_file("job/notice.txt", priced_notice)
    write_file("job/recipients.csv", priced_list)
    story()
  })
}
