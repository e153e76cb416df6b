// The organizer's forms, which add a box, rename one and resize one.
import editing { Draft }
import widgets/toasts
import ../../share/plan { Box }
import ../../share/space { count_spaces }
import ../../src/boxes
import ./dialog_frames { FormDialog }
import ./layout { Field }
import ./sizes { BoxSizeField }

// The form stays ready for the next box, since people list many in a row.
pub view NewBoxForm() {
  <form
    class="field-row new-box"
    on.submit={
      number = await Server.boxes.add(form)
      toasts.show("Added. Write a big {number} on it.")
      form.reset()
      Window.focus("box-name")
    }
  >
    <Field
      label="New box"
      id="box-name"
      name="name"
      placeholder="Pots and pans"
      required
      autocomplete="off"
    />
    <Field label="Room it goes to" name="room" placeholder="Kitchen"/>
    <BoxSizeField name="size" value="medium"/>
    <button class="primary">"Add box"</button>
  </form>
}

pub view RenameBoxDialog(box: Box, on.close) {
  var draft = Draft.of(box.details)

  <FormDialog
    label="Rename the box"
    on.close={on.close()}
    edits={edit @draft}
    key={box.id}
    on.submit={
      await Server.boxes.rename(box.id, form)
      on.close()
    }
  >
    <h2>"Box {box.number}"</h2>
    <Field label="Name" value={edit @draft.name} required/>
    <Field label="Room it goes to" value={edit @draft.room}/>
  </FormDialog>
}

pub view ResizeBoxDialog(box: Box, on.close) {
  var draft = Draft.of(box.size)

  <FormDialog
    label="Change the box's size"
    on.close={on.close()}
    edits={edit @draft}
    key={box.id}
    on.submit={
      await Server.boxes.resize(box.id, form)
      on.close()
    }
  >
    <hgroup>
      <h2>"Box {box.number}"</h2>
      <p>"What's in it takes {count_spaces(box.spaces_used())}."</p>
    </hgroup>
    <BoxSizeField value={edit @draft}/>
  </FormDialog>
}
