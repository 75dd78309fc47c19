import ./samples { chain }

test "a channel that would run uphill, or into solid rock, goes to the drain" {
  var cutaway = chain()
  cutaway.dig(:sputter, Chamber { outlet: each(Site.pipsqueak, Site.sputter) })
  expect cutaway.at(:sputter) == Chamber {}
  cutaway.dig(:pipsqueak, Chamber { outlet: :upper_pocket })
  expect cutaway.at(:pipsqueak) == Chamber {}
}

test "filling in a chamber joins the channels on either side of it" {
  shorter = chain().without(:lower_pocket)
  expect shorter.sites() == [:pipsqueak, :sputter, :old_tardy]
  expect shorter.at(:pipsqueak)?.outlet == Site.old_tardy
  expect shorter.without(:old_tardy).at(:pipsqueak) == Chamber {}
}

test "a chamber feeds all that lie along its channels, and no others" {
  expect Site.all.filter(site => chain().feeds(site, :old_tardy)) == [:pipsqueak, :lower_pocket]
}
