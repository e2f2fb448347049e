// The parts that every printed document has, whether it's a ticket or a statement.
import icons { Icon }

pub view Sheet(children: view()) {
  <article class="paper light">children()</article>
}

// `mark` is empty unless the book is for practice.
pub view Masthead(kind: Str, serial: Str, mark: Str, children: view()) {
  <header>
    <h1>"{kind} " <span class="serial">{serial}</span></h1>
    if not mark.is_empty() { <strong class="practice-mark">{mark}</strong> }
    children()
  </header>
}

pub view Stamp(label: Str, name: Literal) {
  <strong class="stamp stamp-{name}">{label}</strong>
}

// A document's end may fall on a sheet of its own, so this says again what it is.
pub view RunningTitle(kind: Str, serial: Str, mark: Str, ...div) {
  <div class="running-title" ...>
    <strong>"{kind} " <span class="serial">{serial}</span></strong>
    if not mark.is_empty() { <strong class="practice-mark">{mark}</strong> }
  </div>
}

pub view Boxes(children: view(), ...dl) {<dl class="boxes" ...>children()</dl>}

pub view Entry(label: Str, text: Str) {
  <div><dt>{label}</dt><dd>{text}</dd></div>
}

pub view Note(label: Str, text: Str) {
  if not text.is_empty() { <p class="note"><b>"{label}: "</b>{text}</p> }
}

pub view Caution(text: Str) {
  <p class="caution"><Icon name={icons.triangle_alert}/>{text}</p>
}

pub view FinePrint(children: view()) {
  <p class="fine-print">children()</p>
}
