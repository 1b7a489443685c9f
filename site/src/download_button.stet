// Saves a case's work as a spreadsheet. The server decides whose work that is.
import icons { Icon }
import ../../src/download

pub view DownloadButton(case_id: Str, is_for_class: Bool = false) {
  <button
    type="button"
    data-tip={
      if is_for_class {
        "The whole class's attempts, as a spreadsheet"
      } else {
        "Your work as last saved, as a spreadsheet"
      }
    }
    on.click={
      file = await Server.download.case_work(case_id)
      Files.download(Files.from_bytes(file.name, "text/csv; charset=utf-8", file.text))
    }
  >
    <Icon name={icons.download}/>"Download"
  </button>
}
