// Mo and Bert, who watch the scales.
import ./cut { Worker }
import ./mood { Mood, mood_of, remark }
import ./scales { Split }

table mouth(mood: Mood) -> Literal {
  :hungry      => "M35 55h10"
  :pleased     => "M32 52q8 11 16 0z"
  :smug        => "M34 55q8 3 13-3"
  :short_of(_) => "M33 58q7-7 14 0"
}

table eyes(mood: Mood) -> Literal {
  :hungry      => "M32 39v3M48 39v3"
  :pleased     => "M29 42q3-5 6 0M45 42q3-5 6 0"
  :smug        => "M28 40h7v2M44 40h7v2"
  :short_of(_) => "M28 35l8 3M52 35l-8 3M32 41v2M48 41v2"
}

pub view Workers(splits: [Split]) {
  <div class="workers">
    for worker in Worker.all {
      mood = mood_of(worker, splits)
      <figure class="worker-{worker.name}">
        <q>{remark(worker, mood)}</q>
        <Portrait worker={worker} mood={mood}/>
        <figcaption>{worker.label}</figcaption>
      </figure>
    }
  </div>
}

view Portrait(worker: Worker, mood: Mood) {
  <svg viewBox="0 4 80 80" aria-hidden="true">
    if worker == :mo { <path fill="#4a2c1c" d="M20 30Q6 66 26 64H54Q74 66 60 30z"/> }
    <path fill="#f4661b" d="M8 84Q10 63 40 63T72 84z"/>
    <path fill="#e8eaee" d="M22 66l6-2v20h-6zM58 66l-6-2v20h6z"/>
    <path class="skin" d="M33 60h14v4q-7 6-14 0z"/>
    <ellipse class="skin" cx="40" cy="42" rx="20" ry="22"/>
    <path class="hat" d="M18 29Q18 10 35 8V6h10v2Q62 10 62 29h4v4H14v-4z"/>
    <path class="features" d={eyes(mood)}/>
    <path class="features" d={mouth(mood)}/>
    if worker == :bert {
      <path fill="#7a6a5c" d="M27 53q5-10 13-6 8-4 13 6-7-1-13-3-6 2-13 3z"/>
    }
  </svg>
}
