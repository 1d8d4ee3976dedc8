.panel.monitor {
  position: relative;
  padding: 0.7rem 0.9rem 2.5rem;
  overflow: hidden;
  background: radial-gradient(90% 60% at 50% 85%, #34302c, #0b0a09);
}

.picture {
  --light: #8fa3b0;
  --shade: #26333f;
  display: grid;
  grid-template-rows: auto minmax(0, 1fr) auto;
  height: 100%;
  overflow: hidden;
  border-radius: 4px;
  background: radial-gradient(75% 95% at 50% 72%, var(--light), var(--shade));
  box-shadow: 0 0 2.5rem color-mix(in srgb, var(--light) 30%, transparent);
  color: #fff;
  font-family: var(--font-story);
}

.picture.flashback { --light: #d6b27c; --shade: #4a3218 }
.picture.flash_forward { --light: #a9d8f5; --shade: #1b3a66 }

.slate {
  margin: 0.45rem 0.7rem 0;
  overflow: hidden;
  font-size: 1.05rem;
  text-overflow: ellipsis;
  white-space: nowrap;
}

.slate small {
  margin-left: 0.6rem;
  color: inherit;
  font: 0.62rem var(--font-sans);
  letter-spacing: 0.12em;
  text-transform: uppercase;
}

.figures {
  display: flex;
  align-items: flex-end;
  justify-content: center;
  gap: 3%;
  padding-inline: 4%;
  min-height: 0;
}

.figure {
  position: relative;
  display: flex;
  flex: 0 1 20%;
  flex-direction: column;
  justify-content: flex-end;
  min-width: 0;
  height: 84%;
  transition: height 0.3s;
}

.figure.acting { height: 100% }
.figure svg { flex: 0 1 auto; width: 100%; min-height: 0; fill: #14161a }

.figure-name {
  position: absolute;
  inset: auto 0 0.1rem;
  overflow: hidden;
  font: 600 0.7rem var(--font-sans);
  text-align: center;
  text-overflow: ellipsis;
  white-space: nowrap;
}

.thoughts {
  display: flex;
  flex: none;
  flex-wrap: wrap-reverse;
  justify-content: center;
  gap: 2px;
  min-height: 0.9rem;
  padding-bottom: 0.2rem;
}

.thoughts i {
  width: 0.7rem;
  height: 0.7rem;
  border: 1px solid #14161a;
  border-radius: 50%;
  background: var(--fact);
  animation: dawn 0.5s;
}

@keyframes dawn { from { scale: 2.4; opacity: 0 } }
@media (prefers-reduced-motion) { .thoughts i { animation: none } }

.subtitle {
  display: grid;
  grid-row: 3;
  align-content: center;
  min-height: 2.7rem;
  margin: 0;
  padding: 0.1rem 0.7rem;
  background: #14161a;
  color: #f6e7b4;
  font-size: 0.98rem;
  line-height: 1.25;
  text-align: center;
}

/* There's room for four rows. Every second line is paler, to show where a wrapped one ends. */
#lines { max-height: 4lh; overflow: hidden }
#lines p { margin: 0; overflow-wrap: anywhere }
#lines p:nth-child(even) { color: #f3f0e8 }
#lines .cut-off { visibility: hidden }
.subtitle small { color: var(--primary-text); font: 600 0.7rem var(--font-sans) }

.stalls {
  position: absolute;
  inset: auto 0 -0.45rem;
  display: flex;
  align-items: flex-end;
  justify-content: space-evenly;
}

.seat { position: relative; width: 2.1rem }
.seat svg { display: block; fill: #050505 }
.seat:nth-child(even) { translate: 0 0.2rem }
.seat .thoughts { position: absolute; inset: auto -8rem 96% }
