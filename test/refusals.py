"""Scripts that make a browser refuse to read what's saved. Each goes after REFUSE."""

REFUSE = 'const refuse = () => { throw new DOMException("Access is denied.", "SecurityError") };'

NO_TEXTS = 'Object.defineProperty(window, "localStorage", { get: refuse });'
NO_READ_OF_A_TEXT = "Storage.prototype.getItem = refuse;"
NO_FILES = "IDBFactory.prototype.open = refuse;"

NO_RESULT = """
  const read = Storage.prototype.getItem;
  Storage.prototype.getItem = function (key) {
    return key.includes("result/") ? refuse() : read.call(this, key);
  };
"""
