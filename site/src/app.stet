// The page: the works, with a bar above them and the player's desk below.
import widgets/toasts
import widgets/tooltips
import ./page/commands
import ./page/desk { Desk }
import ./page/masthead { Masthead }
import ./page/stage { Stage }

view Page() {
  <main class="dark" on.keydown={commands.press(event)}>
    <Masthead/>
    <Stage/>
    <Desk/>
    <toasts.ToastList/>
    <tooltips.Tooltips/>
  </main>
}
