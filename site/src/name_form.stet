// The dialog that asks for nothing but a name.
import ./layout { Field }
import ./parts { FormDialog, SaveOrCancel }

// The caller holds any draft, since its type says how long the name may be. `children` is a
// NameField.
pub view NameDialog(title: Str, subtitle: Str = "", on.close, children: view(), ...form) {
  <FormDialog title={title} subtitle={subtitle} on.close={on.close()}>
    <form ...>
      children()
      <SaveOrCancel on.cancel={on.close()}/>
    </form>
  </FormDialog>
}

pub view NameField(...input) {<Field label="Name" required autofocus autocomplete="off" .../>}
