// What concerns the register as a whole: its name, its backups, and starting again.
import browser
import icons { Icon }
import json
import router
import uploads
import widgets/dialog
import widgets/toasts
import ../library
import ../rules/days
import ../rules/register { Register }
import ../rules/sample

const unsaved_warning = "Your changes couldn't be saved on this device, and will be lost if this page is closed or reloaded."

pub view Notices() {
  if library.is_unsaved {
    <p class="alert danger unsaved" role="alert">
      <span>
        "{unsaved_warning} "
        <button class="link" on.click={download_backup()}>"Download a backup"</button>
      </span>
    </p>
  }
  if library.is_unreadable {
    <p class="alert danger" role="alert">
      <span>
        "The register that this browser had saved can't be read, so this is the sample. Restore a backup from Settings. "
        <button
          class="link"
          on.click={download_unreadable(library.unreadable_texts().last() else return)}
        >
          "Download the saved text"
        </button>
      </span>
    </p>
  } else if library.register.is_sample {
    <div class="sample">
      <span>"This is a made-up library, for trying things out."</span>
      <button class="link" on.click={start_empty()}>"Start your own"</button>
      <button
        class="ghost icon small"
        aria-label="Hide this notice"
        on.click={library.adopt_sample()}
      >
        <Icon name={icons.x}/>
      </button>
    </div>
  }
}

var is_open = false

pub view SettingsButton() {
  <button class="ghost icon" aria-label="Settings" data-tip="Settings" on.click={@is_open = true}>
    <Icon name={icons.settings}/>
  </button>
}

pub view Settings() {
  if @is_open { <SettingsDialog/> }
}

view SettingsDialog() {
  <dialog.Dialog aria-label="Settings" on.close={@is_open = false}>
    <div class="stack">
      <h2>"Settings"</h2>
      // The name is saved as it's typed, while this dialog covers the page's warning.
      if library.is_unsaved { <p class="alert danger" role="alert">{unsaved_warning}</p> }
      <label>
        "Library's name, for signing claims"
        <input value={library.register.library} on.input={library.set_name(value)}/>
      </label>
      <h3>"Backup"</h3>
      <p>
        "The register is kept in this browser and nowhere else, so download a copy now and then."
      </p>
      <div class="row">
        <button on.click={download_backup()}>
          <Icon name={icons.download}/>"Download a backup"
        </button>
        <uploads.FileButton
          accept=".json"
          multiple={false}
          on.files={for file in value { restore(file) }}
        >
          <Icon name={icons.upload}/>"Restore a backup"
        </uploads.FileButton>
      </div>
      <Rescue key={library.is_unreadable}/>
      <h3>"Start again"</h3>
      <div class="row">
        <button on.click={start_empty()}>"Empty the register"</button>
        <button on.click={load_sample()}>"Load the sample"</button>
      </div>
      <footer class="row">
        <button class="primary end" on.click={@is_open = false}>"Done"</button>
      </footer>
    </div>
  </dialog.Dialog>
}

view Rescue() {
  var texts = library.unreadable_texts()

  if @texts.is_empty() { return }

  <h3>"Rescue"</h3>
  <p>
    "This browser still holds saved text that couldn't be read, and a backup leaves it out. If it can be mended, restore it as a backup."
  </p>
  <div class="row">
    for i, text in @texts key i {
      <button on.click={download_unreadable(text)}>
        <Icon name={icons.download}/>
        "Download the unreadable register"
        if @texts.size > 1 { " ({i + 1} of {@texts.size})" }
      </button>
    }
  </div>
}

fn download_unreadable(text: Str) { Files.download(File([text], "unreadable-register.json")) }

fn download_backup() {
  Files.download(File([json.encode(library.register)], "register-{days.date(library.today)}.json"))
}

action restore(file: File) {
  skip if running

  if json.try_decode<Register>(await Files.read_text(file) else "") is some(backup) {
    await ask_to_replace(backup, "Restore this backup?", "Restore it")
  } else {
    toasts.show("That file isn't a backup of a register. Nothing has changed.", kind: :error)
  }
}

action start_empty() {
  skip if running

  await ask_to_replace(Register(), "Start with an empty register?", "Empty it")
}

action load_sample() {
  skip if running

  await ask_to_replace(sample.library(library.today), "Load the sample library?", "Load it")
}

fn ask_to_replace(replacement: Register, question: Str, accept: Str) {
  titles = library.register.titles.size.with_noun("title", "titles")
  detail =
    "This replaces all that's here now, which is {titles}, every check-in and the sitting calendar."
  if await dialog.confirm(question, detail, accept, is_destructive: true) {
    library.replace_register(replacement)
    @is_open = false
    router.push("/")
  }
}
