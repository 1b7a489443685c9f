// The screens where a supervisor writes a new case, or edits a draft.
import drafts
import editing { Draft }
import router
import ../../src/authoring
import ../../src/case_form { CaseForm }
import ./case_fields { CaseFields }
import ./case_merging { KeepRowsTogether }
import ./discarding { may_discard }
import ./hidden_weights { UndoUnfinishedWeightRanges }
import ./layout { Shell }
import ../../src/account

const form_id = "case"

view NewCaseScreen() at "/new-case" in Shell {
  live is_supervisor = await Server.account.is_supervisor()
  var draft = Draft<CaseForm>.blank()

  <title>"New case"</title>
  if not @is_supervisor {
    <h1>"That's only for supervisors."</h1>
    return
  }
  <h1>"New case"</h1>
  <form
    id={form_id}
    class="full-width"
    edits={edit @draft}
    key={1}
    on.submit={
      id = await Server.authoring.add(form)
      router.push("/cases/{id}")
    }
  >
    <drafts.Autosave name="new case"/>
    <UndoUnfinishedWeightRanges draft={edit @draft} saved_sales={[]}/>
    <CaseFields draft={edit @draft}/>
    <Buttons exit="/"/>
  </form>
}

view EditCaseScreen(id: Text) at "/cases/{id}/edit" in Shell {
  live saved = await Server.authoring.draft(id)
  var draft = Draft.of(@saved)

  <title>"Edit {@saved.title}"</title>
  <h1>"Edit {@saved.title}"</h1>
  <form
    id={form_id}
    class="full-width"
    edits={edit @draft}
    key={id}
    on.submit={
      await Server.authoring.update(id, form)
      router.push("/cases/{id}")
    }
  >
    <drafts.Autosave name="case"/>
    <KeepRowsTogether draft={edit @draft} saved={@saved}/>
    <UndoUnfinishedWeightRanges draft={edit @draft} saved_sales={@saved.sales}/>
    <CaseFields draft={edit @draft}/>
    <Buttons exit="/cases/{id}"/>
  </form>
}

// `exit` is where Cancel leads.
view Buttons(exit: Href) {
  <footer class="action-bar">
    <button class="primary">"Save draft"</button>
    <button
      type="button"
      on.click={
        if await may_discard(form_id) {
          form.reset()
          router.push(exit)
        }
      }
    >
      "Cancel"
    </button>
  </footer>
}
