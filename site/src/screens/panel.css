label { margin-top: 6px }
#list-status { color: var(--muted-foreground); overflow-wrap: anywhere }
#list-status.refused { color: var(--alarm) }
#adder { gap: 0 }
.entry { display: grid; grid-template-columns: auto minmax(0, 1fr) auto; align-items: center; gap: 8px }
.entry label { margin: 0 }
#next-status { margin: 0; color: var(--alarm); white-space: pre-wrap; overflow-wrap: anywhere }
#next-status:not(:empty) { margin-top: 8px }
.out { color: var(--alarm); font-weight: 700 }
/* This has room for two lines, so that the picture below it keeps still. */
.working { min-height: 2lh; color: #ffe9bd }
.legend { display: grid; gap: 10px; margin: 0; padding: 0; font-size: 0.9rem }
li { display: flex; align-items: center; gap: 10px; margin: 0; line-height: 1.25 }
i { flex: none; width: 22px; height: 22px; border-radius: 50% }
.leaning { border: 3px solid var(--gold); box-shadow: 0 0 6px var(--gold) }
.elbow { border: 3px dashed var(--ice) }
.bud { border: 1.5px dashed #fff3d6 }
.doomed { border: 1.5px dashed var(--alarm); background: #ff857770 }
