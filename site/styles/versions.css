.version-bar { display: flex; align-items: center; gap: 0.25rem; min-width: 0; margin-left: 0.75rem }
.top-bar .version-picker { flex: 0 1 auto; min-width: 0; max-width: 14rem }
.version-picker span { overflow: hidden; text-overflow: ellipsis; white-space: nowrap }

.version-list { margin: 0; padding: 0; list-style: none }
.version-list li { display: flex; align-items: center }

.version-list li .version-name {
  flex: 1;
  justify-content: start;
  min-width: 0;
  height: auto;
  overflow-wrap: anywhere;
  text-align: left;
  white-space: normal;
}

.version-name:not([aria-current="true"]) svg { visibility: hidden }

/* Without room in the top bar, the versions get a row of their own. */
@media (width < 1150px) {
  .top-bar { flex-wrap: wrap; padding-block: 0.5rem }
  .film-title { flex: 1 1 0 }
  .version-bar { flex-wrap: wrap; order: 1; width: 100%; margin: 0.25rem 0 0 }
}
