.source { --code-min-height: 13rem; --code-max-height: 19rem; }
