import icons { Icon }

pub view Notes(notes: [Text]) {
  for at, note in notes key at {
    <p class="alert warning note"><Icon name={icons.triangle_alert}/><span>{note}</span></p>
  }
}
