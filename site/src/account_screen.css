.letters { margin-top: 2.25rem }
