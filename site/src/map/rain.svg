<svg xmlns="http://www.w3.org/2000/svg" width="45" height="90"><path d="M14 6l-6 12M40 34l-5 10M22 64l-6 12" stroke="#f2f8ff" stroke-width="1.2" stroke-linecap="round"/></svg>
