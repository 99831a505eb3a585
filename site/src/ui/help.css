.welcome { padding: 0.7rem 0.9rem; border-radius: 0.7rem; background: var(--access); color: white; }
.welcome h2 { margin: 0 0 0.15rem; color: inherit; font-size: 1.1rem; }
.welcome p { margin: 0; }

.help { width: 48rem; max-width: calc(100vw - 2rem); }
.help h2 { outline: none; }
.help .columns { --column-width: 17rem; --gap: 0 2rem; }
h3 { margin: 0.9rem 0 0.25rem; font-size: 1rem; }
.help p { margin: 0 0 0.5rem; }
.about-the-plan ol { margin: 0 0 0.5rem; }
.about-the-plan li { margin: 0; }

.legend { margin: 0; padding: 0; list-style: none; }
.legend li { display: grid; grid-template-columns: 2.4rem 1fr; align-items: center; gap: 0.6rem; min-height: 1.65rem; margin: 0; }
.dot { display: grid; place-items: center; justify-self: center; box-sizing: border-box; width: 1.4rem; height: 1.4rem; border-radius: 50%; background: var(--access); color: white; font-size: 0.8rem; }
.barred { border: 2px solid var(--alarm); background: linear-gradient(45deg, white 46%, var(--alarm) 46% 54%, white 54%); color: #222; }
.way { border-top: 4px dotted var(--access); }
.drive { border-top: 4px dashed var(--truck); }
.mud, .mat { height: 0.75rem; border: 1px solid #1f2b33; border-radius: 0.3rem; }
.mud { background: linear-gradient(90deg, var(--dry-path), var(--mud)); }
.mat { background: repeating-linear-gradient(90deg, var(--mat) 0 7px, #1f2b33 7px 8.5px); }
