.inputs { display: grid; grid-template-columns: var(--main-and-side); gap: 1rem 2rem; align-items: start }

.look-under h3 { margin: 0 0 0.4rem }
.look-under ul { display: grid; grid-template-columns: repeat(auto-fill, minmax(10rem, 1fr)); gap: 0.4rem; margin: 0; padding: 2px 0; list-style: none }
.look-under li, .look-under p { margin: 0 }
.look-under li span { white-space: nowrap }
.look-under :global(button) { margin-top: 0.4rem }

.unsearchable { padding: 0.2rem 0.8rem; border: 0; border-radius: 6px; background: var(--highlight) }
.unsearchable ul { padding-bottom: 0.5rem; max-height: 14rem; overflow-y: auto; overflow-wrap: anywhere }
.unsearchable :global(button) { margin-bottom: 0.6rem }

@media (max-width: 56rem) { .inputs { grid-template-columns: minmax(0, 1fr) } }
