.add, .confirm { justify-self: start }
