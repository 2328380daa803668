// The Film tab, with the film's form, her screenings and the backups. The form saves its text as
// she types, but the length and the completion date only once she has finished with them.
import ../parts/completion_field { CompletionField }
import ../parts/country_options { CountryOptions }
import ../parts/length_field { LengthField }
import ../parts/pack_actions { PackActions }
import ../parts/screening_list { ScreeningList }
import ../rules/film { most_minutes, most_seconds }
import ../sections
import ../state

pub view FilmScreen() {
  <div class="two-up">
    <FilmForm/><ScreeningList/>
  </div>
  <p>
    <button class="link" on.click={sections.show(:festivals)}>
      "Next, choose your festivals →"
    </button>
  </p>
  <PackActions/>
}

view FilmForm() {
  live film = state.pack.film

  <section>
    <hgroup>
      <h2>"Your film"</h2>
      <p>"It’s saved in this browser as you type, and is sent nowhere."</p>
    </hgroup>
    <div class="card fields" on.focusout={state.leave_film_field()}>
      <label>
        "Title"
        <input value={@film.title} on.input={state.change_film(it => it.title = copy value)}/>
      </label>
      <div class="pair">
        <label>
          "Director"
          <input
            value={@film.director}
            on.input={state.change_film(it => it.director = copy value)}
          />
        </label>
        <label>
          "School"
          <input value={@film.school} on.input={state.change_film(it => it.school = copy value)}/>
        </label>
      </div>
      <label>
        "Logline"
        <textarea
          value={@film.logline}
          on.input={state.change_film(it => it.logline = copy value)}
        ></textarea>
      </label>
      <fieldset>
        <legend>"Length, with the credits"</legend>
        <div class="pair">
          <LengthField
            label="Minutes"
            unit="minutes"
            number={@film.minutes}
            most={most_minutes}
            on.set={state.change_film(it => it.minutes = value)}
          />
          <LengthField
            label="Seconds"
            unit="seconds"
            number={@film.seconds}
            most={most_seconds}
            on.set={state.change_film(it => it.seconds = value)}
          />
        </div>
      </fieldset>
      <div class="pair">
        <CompletionField
          day={@film.completed}
          on.set={state.change_film(it => it.completed = value)}
        />
        <label>
          "Country of production"
          <select value={@film.home} on.change={state.change_film(it => it.home = value)}>
            <CountryOptions/>
          </select>
        </label>
      </div>
      <label>
        <input
          type="checkbox"
          checked={@film.is_student_film}
          on.change={state.change_film(it => it.is_student_film = checked)}
        />
        "I made it as a student"
      </label>
    </div>
  </section>
}
