// Plays the example in README.md, a step at a time.
import test_tabs { BrowserTab, css, open_tab }
import server/scenarios
import ./account { join_by_form, sign_in_by_form }
import ./main { play }
import ./helpers/screens { table_rows }

fn open_recipe(tab: BrowserTab, name: Str) {
  tab.click(css("#open h3", text: "Celadon"))
  tab.click(css(".node strong", text: name))
}

fn remix(tab: BrowserTab, material: Str, amount: Str, name: Str, effect: Str) {
  tab.click("Remix this")
  tab.type("What changes?", "Add a material")
  tab.type("New material", material)
  tab.type("Amount, in parts", amount)
  tab.type("Recipe name", name)
  tab.type("Promised effect", effect)
  tab.click("Enter this remix")
}

test "the first contest ends with the points that README.md shows" with scenarios, test_tabs {
  set_time_limit(120s)
  play(() => {
    tab = open_tab("/")
    join_by_form(tab, "Hana")

    tab.click("Host a challenge")
    tab.type("Title", "Celadon")
    tab.type("Deadline", "2027-03-08T18:00")
    tab.type("Recipe name", "Leach")
    tab.type("How it comes out", "Pale green")
    tab.type("Material 1", "Feldspar")
    tab.type("Amount 1", "60")
    tab.click("Add a material")
    tab.type("Material 2", "Silica")
    tab.type("Amount 2", "40")
    tab.click("Post the challenge")

    tab.click("Sign out")
    join_by_form(tab, "Ann")
    open_recipe(tab, "Leach")
    remix(tab, "Rutile", "4", "Honey", "Amber streaks")

    tab.click("Sign out")
    join_by_form(tab, "Bo")
    open_recipe(tab, "Honey")
    remix(tab, "Tin", "2", "Milky blue", "A cloudy blue")

    tab.click("Sign out")
    sign_in_by_form(tab, "Hana", "a-password")
    open_recipe(tab, "Milky blue")
    tab.click("Got the effect")
    tab.click("File my report")

    tab.click("Celadon")
    expect tab.texts(css(".node strong, .node b"))
      == ["Leach", "25 kept", "Honey", "25 kept", "Milky blue", "50 kept"]
    expect tab.texts(css(".branch text")) == ["25", "50"]
    tab.click("Standings")
    expect table_rows(tab) == ["1 | Bo | 1 | 100 | 0 | 50 | 50", "2 | Ann | 1 | 0 | 50 | 25 | 25"]
    expect tab.has_text(css("#balance"), "The other 25 reached the starting recipe")
  })
}
