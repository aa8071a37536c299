// This module is empty, and is only here because console.fakes has to belong to one.
