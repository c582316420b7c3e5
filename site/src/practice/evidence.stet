// Shows why a verdict was reached. Each answer has a bead under every class that has that form, so
// a class that the whole sentence agrees with is an unbroken string.
import ../rules/classes { Class }
import ../rules/diagnosis { Answer, fits, fits_all }
import ../store

pub view Evidence(own: Class, answers: List<Answer>) {
  concords = store.concords else return

  <table class="evidence">
    <caption>"The classes that have each of your forms"</caption>
    <thead>
      <tr>
        <th scope="col" class="corner">"Class"</th>
        for class in Class.all {
          <th scope="col" class.own={class == own}>"{class.number}"</th>
        }
      </tr>
    </thead>
    <tbody>
      for index, answer in answers key index {
        <tr>
          <th scope="row">
            <small>{answer.link.name}</small>" "<b lang="zu">{answer.spelling}</b>
          </th>
          for class in Class.all {
            <td class.own={class == own} class.strung={fits_all(concords, class, answers)}>
              if fits(concords, class, answer) {
                <span class="bead"><span class="sr-only">"{class.number}"</span></span>
              }
            </td>
          }
        </tr>
      }
    </tbody>
  </table>
}
