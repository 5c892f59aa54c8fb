// A button that copies one of the page's two texts, and says whether it could.
import icons { Icon }
import widgets/toasts
import ../desk

pub table Copied | label: Str              | notice: Str {
  counts         | "Copy the settings"     | "The settings are copied."
  roots          | "Copy the square roots" | "The square roots are copied."
}

pub view CopyButton(what: Copied, ...button) {
  action copy_text() {
    skip if running

    is_copied = match what {
      :counts => await desk.copy_plan()
      :roots => await desk.copy_squares()
    }

    if is_copied {
      toasts.show(what.notice, kind: :success)
    } else {
      toasts.show("This browser wouldn't copy them.", kind: :error)
    }
  }

  <button on.click={copy_text()} ...><Icon name={icons.clipboard}/>{what.label}</button>
}
