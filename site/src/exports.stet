// Lets her take a text away, by the clipboard or as a file.
import browser
import icons { Icon }
import ./announcer
import ./copier { Copier }

action copy_out(what: Text, content: Text) {
  restart if running

  if await Copier.write(content) is :copied {
    announcer.notify("Copied the {what}.")
  } else {
    announcer.notify("This browser wouldn't copy the {what}. Download instead.", kind: :error)
  }
}

fn download(content: Str, file_name: Str) {
  Files.download(File([content], file_name))
  announcer.notify("Downloading {file_name}.")
}

pub view ExportButtons(what: Str, content: Str, file_name: Str) {
  <button on.click={copy_out(what, content)}><Icon name={icons.clipboard}/>"Copy {what}"</button>
  <button on.click={download(content, file_name)}>
    <Icon name={icons.download}/>"Download {what}"
  </button>
}
