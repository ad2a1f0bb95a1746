import icons { Icon }
import uploads
import widgets/menus
import ../rules/adventure { Adventure }
import ../rules/dungeon { Dungeon }
import ../rules/generator
import ../rules/sample
import ../state/commands
import ../state/files
import ../state/session

pub view TopBar(children: view()) {
  <header class="top-bar">
    <h1><Icon name={icons.map}/><span>"Dungeon Mapper"</span></h1>
    children()
    <input
      class="title"
      aria-label="Title"
      placeholder="Name your dungeon"
      value={session.current.title}
      on.input={session.type_in("title", none, it => it.title = copy value)}
    />
    <div class="actions">
      <FileButtons/>
      <button
        class="ghost icon"
        aria-label="Undo"
        data-tip="Undo"
        disabled={not session.can_undo}
        on.click={session.step_back()}
      >
        <Icon name={icons.undo_2}/>
      </button>
      <button
        class="ghost icon"
        aria-label="Redo"
        data-tip="Redo"
        disabled={not session.can_redo}
        on.click={session.step_forward()}
      >
        <Icon name={icons.redo_2}/>
      </button>
      <button class="ghost icon" aria-label="Help" data-tip="Help" on.click={commands.obey(:help)}>
        <Icon name={icons.circle_question_mark}/>
      </button>
    </div>
  </header>
}

view FileButtons() {
  <menus.Menu class="ghost">
    view label() { <Icon name={icons.file_plus}/>"New" }
    <menus.MenuItem on.click={files.start(Adventure { dungeon: Dungeon.solid_rock() })}>
      <Icon name={icons.grid_3x3}/>"Blank sheet"
    </menus.MenuItem>
    <menus.MenuItem on.click={files.start(generator.roll(Random.below(1 << 30)))}>
      <Icon name={icons.dices}/>"Roll a random dungeon"
    </menus.MenuItem>
    <menus.MenuItem on.click={files.start(sample.abbey())}>
      <Icon name={icons.church}/>"The sample"
    </menus.MenuItem>
  </menus.Menu>
  <uploads.FileButton
    class="ghost"
    accept=".json"
    multiple={false}
    on.files={for file in value { files.open(file) }}
  >
    <Icon name={icons.folder_open}/>"Open"
  </uploads.FileButton>
  <button class="ghost" data-tip="Download this dungeon as a file" on.click={files.save()}>
    <Icon name={icons.download}/>"Save"
  </button>
}
