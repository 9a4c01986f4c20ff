/* On a narrow screen the panels stack, and the clocks stay in sight as the page scrolls. */
@media (width < 1100px) {
  .app .masthead {
    position: sticky;
    top: 0;
    z-index: 2;
    margin-block: -6px;
    padding-block: 6px;
    background: var(--room);
  }

  .app .advice { flex: none }
  .app #outcome { max-height: none }
  .rundown { order: 1 }
}

@media (width < 680px) {
  .app.dark { padding-inline: 8px }
  .app .masthead { top: -40px; grid-template: 32px auto / 1fr auto }
  .app .masthead h1 { font-size: 13px }

  .clocks { grid-area: 2 / 1 / 3 / -1 }
  .clocks > div, .clocks > .verdict { flex: auto; min-width: 0; padding-inline: 4px }
  .clocks dd { font-size: 18px }

  /* The next fixed start has a line to itself. */
  .clocks > #next-fixed {
    display: flex;
    flex-basis: 100%;
    align-items: center;
    justify-content: space-between;
    gap: 8px;
    max-width: 100%;
    padding: 0 8px;
  }

  .clocks > #next-fixed dt { min-width: 0 }
  .clocks > #next-fixed dd { font-size: 14px }

  .monitors { gap: 6px }

  .monitor footer {
    justify-content: space-between;
    align-content: start;
    min-height: 48px;
    padding: 4px;
  }

  .monitor .source { flex-basis: 100%; order: 1 }
  .monitor .time { font-size: 12px }

  .transport .buttons { flex: 1 1 100%; flex-wrap: wrap }
  .transport .buttons :is(.extend, .take) { flex: 1; min-width: 0; padding-inline: 4px }

  /* Pause asks for as much room as Resume, so the speeds don't jump between lines. */
  .transport .play { flex: 1 1 112px; min-width: max-content }
  .transport .hint { text-align: left }

  /* A story's times go on a second line. */
  .story-grid { grid-template-columns: 40px 44px 64px 64px minmax(0, 1fr) }
  .stories.reached > li { height: auto }
  .story { grid-template-rows: auto 28px; padding-top: 8px }
  .story .about { grid-column: 2 / -1 }
  .story .length, .headings :nth-child(2) { grid-column: 2 }
  .story .gone { grid-column: 2 / -2 }
  .story :is(.time, .gone), .headings { text-align: left }
  .headings .about { display: none }

  .panel.chart { --names: 0px }
  .lane { grid-template-columns: minmax(0, 1fr) }
  .lane-name, .deck { z-index: 1; justify-self: start; max-width: 100%; padding-left: 6px }
}
