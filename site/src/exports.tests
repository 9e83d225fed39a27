import test_tabs { css }
import ./helpers { open_invoice }

fn live_regions() -> Text { css("[aria-live]") }

type RefusingCopier {}

RefusingCopier is Copier {
  fn write(self, _text: Str) -> Copier.write { :refused }
}

test "a browser that refuses to copy is owned up to, and the download still works"
    with test_tabs, Copier = RefusingCopier {} {
  (what, file_name) = each(("text", "corrected.txt"), ("questions", "questions.txt"))
  tab = open_invoice("1O\n2O")
  tab.click("Change to 10")
  tab.click("Ask a colleague")
  saved = tab.stored(:local, "review")

  tab.click("Copy {what}")
  expect tab.has_text(live_regions(), "This browser wouldn't copy the {what}. Download instead.")
  expect not tab.screen().contains("Copied")
  expect tab.is_focused("Copy {what}") and tab.stored(:local, "review") == saved

  tab.click("Download {what}")
  expect tab.downloads().map(file => (file.name, file.text()))
    == [(file_name, Copier.write.calls[0].args.text)]
}

test "a copy that works is announced" with test_tabs {
  tab = open_invoice("1O")
  tab.click("Copy text")
  expect tab.copied() == "1O" and tab.has_text(live_regions(), "Copied the text.")
  expect not tab.screen().contains("wouldn't copy")
}
